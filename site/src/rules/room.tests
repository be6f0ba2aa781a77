import ./polygon { sketch }

test "a piece is admitted only where there's still room" {
  var room = Room(sketch("00 11 20 22 02"))
  expect not room.admit(sketch("00 20 22"))
  expect room.admit(sketch("00 22 02"))
  expect not room.admit(sketch("20 22 02"))
  expect room.admit(sketch("20 22 11"))
}
