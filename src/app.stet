// The whole program's state. This module knows nothing about the screen.
import ./desk { Desk }
import ./job { Job }
import ./towers { Id }

pub type App { pub desk: Desk }

pub fn App.new(id: Id = :dovecote) -> App {
  App { desk: Desk.new(id.contract(), Job.new(id.contract().terms)) }
}
