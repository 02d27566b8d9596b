test "a crack lowers the grade, which can't be raised again until the crack has gone" {
  var face = Face.unvisited
  face.set_grade(:sound)
  face.set_crack(Crack { meter: 2, width: :open })
  expect face.condition() == :damaged

  face.set_grade(:worn)
  expect face.condition() == :damaged

  face.remove_crack(2)
  expect face.condition() == :damaged
  face.set_grade(:sound)
  expect face.condition() == :sound
}

test "a meter holds one crack" {
  var face = Face.seen(Findings { grade: :failing })
  face.set_crack(Crack { meter: 2, width: :open })
  face.set_crack(Crack { meter: 2 })
  expect face.cracks() == [Crack { meter: 2 }] and face.condition() == :failing
}

test "a face that wasn't seen takes no cracks" {
  var face = Face.not_seen(:covered)
  face.set_crack(Crack { meter: 0 })
  expect face == :not_seen(:covered)
}

test "an unseen length outweighs a sound one, but not a worn one" {
  unseen = Face.not_seen(:no_entry)
  expect Face.seen(Findings { grade: :sound }).joined(unseen) == unseen
  expect unseen.joined(:seen(Findings { grade: :worn })).condition() == :worn
}

test "a face that's not seen is saved as it always was" {
  expect json.encode(Face.not_seen(:covered)) == `{"unseen":"covered"}`
  expect json.try_decode<Face>(`{"unseen":"covered"}`) == :not_seen(:covered)
}
