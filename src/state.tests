import server/saved_state { fake_tx, run_rules }
import ./samples { checked, clip }

fn State.add_clips(edit self, name: MatchName, count: Size) {
  _ = @open(name)
  upload = checked(clip(1), "video")
  for index in 0..count { @publish(name, index, upload) }
}

test "sweeping removes all of a deleted match, in batches, and nothing of another" {
  var saved = State {}
  saved.add_clips("final", 300)
  saved.add_clips("derby", 2)
  _ = saved.delete("final")

  expect saved.unswept_ids() == [1] and not saved.sweep(2)
  expect saved.sweep(1) and saved.segments.size() == 46
  expect saved.sweep(1) and not saved.sweep(1)
  expect saved.segments.size() == 2 and saved.chunks.size() == 2
  expect saved.find("derby") is some(derby) and saved.chunk(derby.id, 1, 0) == copy "video".bytes
}

test "there's no room for a match over the limit until one is deleted" {
  var saved = State {}
  for number in 0..max_matches { _ = saved.open("match-{number}") }
  expect saved.open("final") fails :full
  _ = saved.delete("match-0")
  expect saved.open("final") == 0
}

// Makes a change to "final", whose id is 1 and which has two segments, and names a rule that it
// breaks. The match with id 2 had two segments as well, and has been deleted but not swept.
fn rule_broken_by(change: fn(edit State)) -> Text? {
  var before = State {}
  before.add_clips("final", 2)
  before.add_clips("derby", 2)
  _ = before.delete("derby")
  rule_broken_from(before, change)
}

fn rule_broken_from(before: State, change: fn(edit State)) -> Text? {
  var after = copy before, tx = fake_tx("", Clock.now())
  change(edit after)
  run_rules(before, after, edit tx)
  tx.broken_rule.map(broken => "{broken.text()}")
}

fn State.first_tags(self) -> Segment { @segments.get((1, 0)) else panic("it has two segments") }
fn chunk_of(text: Str) -> Chunk { Chunk { bytes: copy text.bytes } }

test "a segment can't be edited, or removed from a match that hasn't been deleted" {
  rule = "a segment never changes, and goes only with its match"
  expect rule_broken_by(saved => saved.segments.put((each(1, 2), 0), clip(2))) == rule
  expect rule_broken_by(saved => saved.segments.remove((1, 1))) == rule
}

test "the footage of a segment that stays can't be edited, removed or added to" {
  rule = "a segment's footage never changes, and goes only with it"
  expect rule_broken_by(saved => saved.chunks.remove((each(1, 2), 1, 0))) == rule

  key = each((1, 0, 0), (1, 0, 1))
  expect rule_broken_by(saved => saved.chunks.put(key, chunk_of("VIDEO"))) == rule
}

test "a new segment's chunks have to fit its size" {
  (number, video) = each((0, "vide"), (0, "videos"), (1, "video"), (-1, "video"))
  broken = rule_broken_by(saved => {
    saved.segments.put((1, 2), saved.first_tags())
    saved.chunks.put((1, 2, number), chunk_of(video))
  })

  expect broken == "a segment's footage never changes, and goes only with it"
}

test "a segment can't come without its footage, or leave it behind" {
  rule = "a segment's footage is saved or removed whole"
  expect rule_broken_by(saved => saved.segments.put((1, 2), saved.first_tags())) == rule
  expect rule_broken_by(saved => saved.segments.remove((2, 1))) == rule
}

test "a segment can't take up a chunk that was saved ahead for one of another size" {
  var before = State {}
  before.add_clips("final", 2)
  before.chunks.put((1, 2, 0), chunk_of(each("vide", "videos")))
  expect rule_broken_from(before, saved => saved.segments.put((1, 2), saved.first_tags()))
    == "a segment's footage is saved or removed whole"
}

fn State.edit_final(edit self, change: fn(edit Match)) { expect @matches.update("final", change) }

test "a match can't change its id, or take one that has been or could be given" {
  rule = "a match keeps an id of its own"
  expect rule_broken_by(saved => saved.edit_final(found => found.id = 2)) == rule
  expect rule_broken_by(saved => saved.last_match_id = 1) == rule
  expect rule_broken_by(saved => saved.matches.put("cup", Match { id: each(1, 2, 3) })) == rule

  twins = rule_broken_by(saved => {
    _ = saved.open("cup")
    saved.matches.put("friendly", Match { id: 3 })
  })

  expect twins == rule
}

test "a match's count can't move without its segments, nor they without it" {
  rule = "a match counts just its segments"
  count = each(1, 3)
  expect rule_broken_by(saved => saved.edit_final(found => found.segment_count = count)) == rule

  (id, index) = each((1, 2), (1, 3), (2, 2), (3, 0))
  uncounted = rule_broken_by(saved => {
    saved.segments.put((id, index), saved.first_tags())
    saved.chunks.put((id, index, 0), chunk_of("video"))
  })

  expect uncounted == rule
}

test "only a deleted match is left to be swept, and none of it is forgotten" {
  rule = "just the deleted matches are swept"
  expect rule_broken_by(saved => saved.deleted.put(1, Remains { segment_count: 2 })) == rule
  expect rule_broken_by(saved => saved.matches.remove("final")) == rule
  expect rule_broken_by(saved => saved.deleted.remove(2)) == rule
  expect rule_broken_by(saved => saved.deleted.put(2, Remains { segment_count: each(1, 3) }))
    == rule

  gap = rule_broken_by(saved => {
    saved.segments.remove((2, 0))
    saved.chunks.remove((2, 0, 0))
  })

  expect gap == rule
}

test "the rules allow several fair changes in one" {
  broken = rule_broken_by(saved => {
    saved.add_clips("final", 4)
    saved.add_clips("cup", 2)
    saved.end("final")
    expect saved.sweep(2)
  })

  expect broken is none
}

test "footage is read back whole and swept away, on either side of a chunk's end" {
  size = each(1, 65_535, 65_536, 65_537, 131_072)
  video = List.filled_by(size, at => u8(at % 251))
  upload = checked(clip(1), video)
  var saved = State {}
  _ = saved.open("final")
  saved.publish("final", 0, upload)

  var read_back = List<u8>()
  for number in 0..chunk_count(upload.segment) {
    read_back.append(saved.chunk(1, 0, number) else panic("chunk {number} is missing"))
  }

  expect read_back == video
  _ = saved.delete("final")
  expect saved.sweep(1) and saved.chunks.size() == 0
}

fn upload_of(size: Size, byte: u8) -> footage.Checked { checked(clip(1), List.filled(size, byte)) }

test "an unfinished upload's chunks give way to the segment that's published, or go with the match" {
  set_time_limit(120s)
  var saved = State {}
  saved.add_clips("final", each(0, 1))
  index = saved.open("final")
  saved.save_batch("final", index, upload_of(batch_size + 1, 'a'), 0)
  expect saved.open("final") == index and saved.chunks.size() == index + chunks_per_batch

  if each(true, false) {
    other = upload_of(chunk_size + 1, 'b')
    saved.publish("final", index, other)
    expect saved.chunks.size() == index + 2
    expect saved.chunk(1, index, 0) == other.bytes[..chunk_size]
  }

  _ = saved.delete("final")
  expect saved.sweep(1) and saved.chunks.size() == 0
}

test "no batch is saved of a segment that's refused, or that has been published" {
  var saved = State {}
  saved.add_clips("final", 1)
  upload = upload_of(5, 'a')
  expect saved.save_batch("final", 0, upload, 0) fails :conflict
  expect saved.save_batch("final", 2, upload, 0) fails :gap
  expect saved.chunks.size() == 1 and saved.chunk(1, 0, 0) == copy "video".bytes
}
