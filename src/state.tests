import sha256
import ./samples { clip }

fn State.add_clips(edit self, name: MatchName, count: Size) {
  _ = @open(name)
  video = copy "video".bytes
  tags = Segment { ..clip(1), size: video.size, sha256: sha256.sha256(video) }
  for index in 0..count { @publish(name, index, footage.verify(tags, video)) }
}

test "sweeping removes all of a deleted match, in batches, and nothing of another" {
  var saved = State {}
  saved.add_clips("final", 300)
  saved.add_clips("derby", 2)
  saved.delete("final")

  expect saved.sweep() and saved.segments.size() == 46
  expect saved.sweep() and not saved.sweep()
  expect saved.segments.size() == 2 and saved.chunks.size() == 2
  expect saved.find("derby") is some(derby) and saved.chunk(derby.id, 1, 0) == copy "video".bytes
}

test "there's no room for a match over the limit until one is deleted" {
  var saved = State {}
  for number in 0..max_matches { _ = saved.open("match-{number}") }
  expect saved.open("final") fails :full
  saved.delete("match-0")
  expect saved.open("final") == 0
}
