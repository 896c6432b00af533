{"best":[["dovecote",{"stars":1,"profit":10}],["watchpost",{"stars":2,"profit":11}],["tollgate",{"stars":3,"profit":12}],["wizard",{"stars":1,"profit":13}],["belfry",{"stars":2,"profit":14}],["perch",{"stars":3,"profit":15}],["twins",{"stars":1,"profit":16}]],"unfinished":[["dovecote",[{"hire":"carpenter"},{"order":[5,"carpenter"]},"end_day",{"hire":"carpenter"},{"order":[7,"carpenter"]},"end_day",{"order":[6,"carpenter"]},"end_day"]],["watchpost",[{"hire":"carpenter"},{"prop":{"foot":{"x":26,"level":0},"head":{"x":26,"level":1}}},{"order":[7,"carpenter"]},{"hire":"carpenter"},{"order":[1,"carpenter"]},"end_day"]],["tollgate",[{"hire":"carpenter"},{"hire":"mason"},{"order":[3,"mason"]},"end_day",{"prop":{"foot":{"x":0,"level":0},"head":{"x":6,"level":1}}},{"hire":"mason"},{"order":[0,"mason"]},{"prop":{"foot":{"x":12,"level":0},"head":{"x":18,"level":1}}},{"order":[1,"mason"]},{"cancel":1},{"order":[2,"mason"]}]],["wizard",[{"hire":"carpenter"},{"hire":"carpenter"},{"prop":{"foot":{"x":25,"level":1},"head":{"x":26,"level":2}}},{"order":[18,"carpenter"]},{"order":[17,"carpenter"]},{"order":[14,"carpenter"]},"end_day",{"dismiss":"carpenter"},{"hire":"mason"},{"hire":"mason"},{"dismiss":"mason"},{"order":[9,"mason"]},"end_day",{"prop":{"foot":{"x":13,"level":1},"head":{"x":14,"level":2}}},{"order":[0,"mason"]},{"hire":"carpenter"},{"prop":{"foot":{"x":19,"level":0},"head":{"x":25,"level":1}}},{"dismiss":"carpenter"},{"hire":"carpenter"},{"hire":"mason"},{"order":[6,"mason"]}]],["belfry",[{"hire":"carpenter"},{"hire":"carpenter"},{"hire":"mason"},{"prop":{"foot":{"x":17,"level":3},"head":{"x":17,"level":4}}},{"order":[17,"carpenter"]},{"order":[16,"mason"]},{"order":[15,"carpenter"]},"end_day",{"dismiss":"mason"},{"order":[12,"carpenter"]},{"prop":{"foot":{"x":29,"level":3},"head":{"x":29,"level":4}}},"end_day",{"order":[10,"carpenter"]},"end_day",{"prop":{"foot":{"x":17,"level":2},"head":{"x":23,"level":3}}},{"prop":{"foot":{"x":17,"level":0},"head":{"x":17,"level":1}}},{"order":[9,"carpenter"]},{"order":[20,"carpenter"]}]],["perch",[{"hire":"carpenter"},{"hire":"carpenter"},{"hire":"mason"},{"hire":"mason"},{"prop":{"foot":{"x":23,"level":2},"head":{"x":23,"level":3}}},{"prop":{"foot":{"x":23,"level":4},"head":{"x":23,"level":5}}},{"order":[16,"mason"]},{"order":[15,"mason"]},{"order":[12,"carpenter"]},{"order":[10,"carpenter"]},"end_day",{"order":[14,"mason"]},{"order":[13,"mason"]},{"order":[11,"carpenter"]},{"order":[9,"carpenter"]},{"order":[17,"carpenter"]},"end_day",{"prop":{"foot":{"x":14,"level":0},"head":{"x":20,"level":1}}},{"prop":{"foot":{"x":28,"level":0},"head":{"x":26,"level":1}}},{"prop":{"foot":{"x":26,"level":0},"head":{"x":20,"level":1}}},{"order":[20,"carpenter"]},"end_day",{"order":[2,"carpenter"]},{"dismiss":"mason"},{"prop":{"foot":{"x":28,"level":0},"head":{"x":26,"level":1}}},{"order":[19,"carpenter"]}]],["twins",[{"hire":"carpenter"},{"prop":{"foot":{"x":13,"level":0},"head":{"x":7,"level":1}}},{"prop":{"foot":{"x":34,"level":1},"head":{"x":36,"level":2}}},{"hire":"carpenter"},{"prop":{"foot":{"x":36,"level":2},"head":{"x":30,"level":3}}},{"order":[5,"carpenter"]},{"cancel":5},{"prop":{"foot":{"x":10,"level":0},"head":{"x":12,"level":1}}},{"hire":"mason"},{"hire":"mason"},{"dismiss":"mason"},{"order":[4,"mason"]},"end_day",{"order":[26,"carpenter"]},"end_day",{"dismiss":"carpenter"},{"order":[1,"mason"]},{"dismiss":"carpenter"}]],["turret",[{"hire":"carpenter"},{"hire":"mason"},{"hire":"mason"},{"prop":{"foot":{"x":23,"level":0},"head":{"x":23,"level":1}}},{"order":[7,"carpenter"]},{"order":[11,"mason"]},{"order":[12,"mason"]},"end_day"]]]}