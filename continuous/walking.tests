import ../route_part { part_of }
import ../space/segment { Place }
import ../tests/helpers { along_x, expect_sound_part }

test "the dog keeps between its start and its end" {
  (person, dog) = (along_x([3.0, 1.0, 4.0, 15.0, 12.0]), along_x([0.0, 8.0, 16.0]))
  (start, end) = (Place { segment: 0, fraction: 0.25 }, Place { segment: 1, fraction: 0.5 })
  pairing = walk(person, dog, Scene(person, dog), Way { start, end, dog_segments: [0, 0, 1, 1] })
  expect_sound_part(person, dog, part_of(dog, pairing))
  expect pairing.pairs.map(pair => pair.dog.point.x) == [2.0, 2.0, 4.0, 8.0, 12.0, 12.0]
}
