// How far one viewer has got in their match. This gives catch_up.stet the saved tags to decide each
// turn by, and proves that they fit those of the turn before. It sends nothing.
import cores
import server/listener
import ./catch_up { CatchUp }
import ./history { History }
import ./lead_up { has_lead_ups }
import ./notices { Notice }
import ./player { Pace, ScoreUpdate }
import ./refusal { Refusal }
import ./segment { Segment, Timeline }
import ./state { database, Match, MatchName }
import ./timelines
import ./turn_queue

pub type Progress {
  pub readonly name: MatchName,
  pub readonly followed: Match,  // the match as it was last read
  pub readonly catch_up: CatchUp,
  last_tags: ProofOnly<List<Segment>> = proof_only([]),  // what the last turn went by
}
  claim has_lead_ups(@last_tags, @catch_up.shown)

// A turn's lines and the segment to play, and where they would leave the viewer.
pub type Decision {
  pub readonly catch_up: CatchUp,
  pub readonly tags: ProofOnly<List<Segment>>,
  pub readonly notice: Notice,
  pub readonly next: (Size, Segment)?,
}

// The segment to play is the one that the turn added to what they had been shown.
pub spec fn Decision.follows(self, shown: [Bool]) -> Bool {
  catch_up.moves_on(shown, @catch_up.shown, @next?.0)
    and has_lead_ups(@tags, @catch_up.shown)
    and if @next is some((index, playing)) { @tags.get(index) == playing }
}

pub fn Progress.new(name: MatchName, followed: Match, deadline_ms: Int) -> Progress {
  Progress { name, followed, catch_up: CatchUp.new(deadline_ms) }
}

pub fn Progress.refresh(edit self) {
  @followed = database.state().find_same(@name, @followed.id) else fail Refusal.missing
}

pub fn Progress.has_turn(self) -> Bool { @catch_up.has_turn(@followed.segment_count) }

inline fn Progress.timeline(self) -> Frozen<Timeline> {
  timelines.latest(@name, @followed.id) else fail Refusal.missing
}

// Returns the viewer's latest score, and their lines if they're live at once. It lets go of the
// timeline before anything is sent.
pub fn Progress.take_up(edit self, take told: History) -> (ScoreUpdate?, Notice?) {
  // They carry on from just what they said, with the deadline that they asked for.
  claim if succeeds {
    @catch_up.shown == told.watched and @catch_up.deadline_ms == old @catch_up.deadline_ms
  }

  // The check, the score and the joining all go by that history, and by this viewer's own match.
  claim before timelines.latest(_, id) { id == old @followed.id }
  claim before History.check(given, tags) {
    given == told
      and last timelines.latest returned some(timeline)
      and tags.segments == timeline.segments
  }

  claim before History.latest_score(given, tags) { last History.check(given, tags) returned _ }
  claim before CatchUp.resume(_, tags, _) { last History.check(told, tags) returned _ }
  claim if succeeds {
    last History.latest_score returned score and result.0 == score
  }

  // These tags are the saved ones, so the store's word covers them at the first turn.
  claim if succeeds and timelines.cache_keeps(old @name, old @followed.id) {
    timelines.is_saved(old @name, old @followed.id, @last_tags)
  }

  timeline = @timeline()
  told.check(timeline)

  (resumed, joining) = CatchUp.resume(@catch_up.deadline_ms, timeline, told.watched)
  @catch_up = resumed
  @last_tags = proof_only(timeline.segments)
  (told.latest_score(timeline), joining.map(turn => notices.for_turn(@catch_up, timeline, turn)))
}

// Waits in line, and then decides the next turn. That only counts once it's passed to `accept`.
pub fn Progress.queue_for_turn(self, pace: Pace) -> Decision {
  // If the store and the cache keep what they're given, a turn's tags begin with the last turn's.
  // So they fit what the viewer has seen, and take_turn's check of that can't fail.
  claim before CatchUp.take_turn(viewer, given, _, _) {
    if timelines.cache_keeps(@name, @followed.id)
        and timelines.store_keeps(@name, @followed.id, @last_tags) {
      @last_tags.is_prefix_of(given.segments) and has_lead_ups(given.segments, viewer.shown)
    }
  }

  // This turn's tags are then the saved ones, so the store's word covers them at the next.
  claim if succeeds and timelines.cache_keeps(@name, @followed.id) {
    timelines.is_saved(@name, @followed.id, result.tags)
  }

  claim if succeeds {
    result.follows(@catch_up.shown)
      and last timelines.latest returned some(timeline)
      and result.tags == timeline.segments
  }

  // The timeline is only fetched at the front of the line, so those who are waiting hold none.
  if turn_queue.is_short(@followed) {
    turn_queue.in_shared_line(() => @decide(@timeline(), pace))
  } else {
    turn_queue.in_own_line(@followed.id, () => @decide_on_another_thread(@timeline(), pace))
  }
}

// The core goes on serving other viewers meanwhile.
fn Progress.decide_on_another_thread(self, timeline: Timeline, pace: Pace) -> Decision {
  claim if succeeds {
    result.tags == timeline.segments and result.follows(@catch_up.shown)
  }

  cores.compute(() => @decide(timeline, pace)) else fail listener.EndReason.aborted
}

// Works out a turn. It uses no port, so it can run on any thread.
fn Progress.decide(self, timeline: Timeline, pace: Pace) -> Decision {
  claim result.tags == timeline.segments and result.follows(@catch_up.shown)
  claim last CatchUp.take_turn returned chosen and chosen.play == result.next?.0

  var after = copy @catch_up

  // allow(slow-guard): It checks the viewer's history once, and a turn goes through that anyway.
  turn = after.take_turn(timeline, pace, is_growing: @followed.status is :live)
  notice = notices.for_turn(after, timeline, turn)
  next = turn.play.map(index => (index, timeline.segments[index]))
  Decision { catch_up: after, tags: proof_only(timeline.segments), notice, next }
}

// Moves the viewer on by a turn, and returns its lines and its segment for sending.
pub fn Progress.accept(edit self, take decision: Decision) -> (Notice, (Size, Segment)?) {
  proved require decision.follows(@catch_up.shown)

  Decision { catch_up: moved_on, tags, notice, next } = take decision
  (@catch_up, @last_tags) = (moved_on, tags)
  (notice, next)
}
