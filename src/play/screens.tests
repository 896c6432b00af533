// Compares one screen of each kind with its file in screens/, column for column. The other tests
// read only the words.
import ./player { screen_after, slow_wreck }
import ./screen { Screen }

const board: [u8] = embed "screens/board.txt"
const orders: [u8] = embed "screens/orders.txt"
const propping: [u8] = embed "screens/propping.txt"
const replay: [u8] = embed "screens/replay.txt"
const account: [u8] = embed "screens/account.txt"

fn check_layout(screen: Screen, file: [u8]) { expect "{screen.text}\n" == file.utf8_lossy() }

test "the layout of the board" {
  check_layout(screen_after(:dovecote, "{"f".repeat(15)}\r"), board)
}

test "the layout of a job, with an order that overloads a post" {
  check_layout(screen_after(:watchpost, "cx\t\t"), orders)
}

test "the layout of a prop on trial" { check_layout(screen_after(:watchpost, "c\t\tp"), propping) }

test "the layout of a second collapse's replay" {
  check_layout(screen_after(:dovecote, slow_wreck), replay)
}

test "the layout of the account of a wreck that the foreman finished" {
  check_layout(screen_after(:dovecote, "c\t\t\t\t\tx\r\r{"f".repeat(5)}"), account)
}
