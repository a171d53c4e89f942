// These tests break each rule about members on purpose, and check that it's the one that objects.
import ./helpers/changes { broken_rule }

test "only staff can set someone else's name" {
  before = State {}
  expect broken_rule("ann", before, it => it.names.put("ann", "Ann")) is none
  expect broken_rule("bo", before, it => it.names.put("ann", "Ann"))
    == "only staff can set someone else's name"
  expect broken_rule("bo", before, Role.staff.rank(), it => it.names.put("ann", "Ann")) is none
}

test "a new name doesn't read as blank" {
  expect broken_rule("ann", State {}, it => it.names.put("ann", "\u{200e}"))
    == "a new name doesn't read as blank"
}

test "nobody turns someone else's mail on or off" {
  expect broken_rule("ann", State {}, it => it.wants_mail.put("ann", false)) is none
  expect broken_rule("bo", State {}, it => it.wants_mail.put("ann", false))
    == "nobody turns someone else's mail on or off"
}
