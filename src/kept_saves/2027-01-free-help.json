{"best":[["dovecote",{"stars":3,"profit":49}]],"unfinished":[["dovecote",[{"hire":"carpenter"},{"hire":"carpenter"},{"order":[8,"carpenter"]},{"order":[7,"carpenter"]},{"order":[6,"carpenter"]},{"order":[5,"carpenter"]},"end_day",{"order":[4,"carpenter"]},{"order":[3,"carpenter"]},{"order":[2,"carpenter"]},{"order":[1,"carpenter"]},"end_day",{"dismiss":"carpenter"},{"order":[0,"carpenter"]},"end_day"]],["watchpost",[{"hire":"carpenter"},{"hire":"carpenter"},{"prop":{"foot":{"x":26,"level":0},"head":{"x":26,"level":1}}},{"order":[8,"carpenter"]},{"order":[7,"carpenter"]},{"order":[6,"carpenter"]},"end_day"]]]}