// Takes generated steps on the real State and on a plain model of NOTES.md. The model works out for
// itself whether each dump is invited, and which ones are displaced.
import error
import server/attachments { fake_file }
import server/saved_state
import ./displacement { shrink }
import ./extras { ExtraRequest }
import ./follow_ups { correct_size, store_dump }
import ./intake { Crash }
import ./pressure { utmost }
import ./report { Report }
import ./retirement { Totals, candidates, delete_batch, rehearse }
import ./signature { GenericCalls }
import ./state { Retired, State }

type Site = Int where 0 <= it < 4
type Kind = Int where 0 <= it < 3
type OfferedSize = Int where 0 <= it <= 3
type CorrectedSize = Int where 1 <= it <= 3
type Pick = Int where 0 <= it < 8
type Limit = Int where 0 <= it <= 16

data Offer { site: Site, model: Kind, build: Kind, bytes: OfferedSize }
data Ask { site: Site, model: Kind?, build: Kind?, count: Kind }

type Step =
  | report(Offer)
  | report_and_upload(Offer)
  | repeat(Pick)
  | correct(Pick, CorrectedSize)
  | upload(Pick)
  | lapse(Pick)
  | delete(Pick)
  | request(Ask)
  | cancel(Pick)
  | merge(Site, Site)
  | limit(Limit)
  | largest(Kind)
  | retire(Kind)
  | restore(Kind)

// A dump or an invitation. `request` is a position in the model's requests, and `upload` is how
// many uploads came before its own.
data Held { id: Text, offer: Offer, request: Int?, upload: Int? = none }
data Wish { id: Text, ask: Ask, remaining: Int }

fn Held.is_stored(self) -> Bool { @upload is not none }

type World {
  state: State = State {},
  tx: saved_state.Tx,
  limit: Int = 0,
  largest: Int = 1 << 50,
  retired: List<Int> = [],
  uploads: Int = 0,
  reports: List<Offer> = [],
  held: List<Held> = [],
  wishes: List<Wish> = [],
  leaders: List<Int> = [0, 1, 2, 3],  // Sites with the same leader are one group.
}

fn crash_of(number: Int, offer: Offer) -> Crash {
  report = Report {
    id: "{number}",
    model: "m{offer.model}",
    build: "b{offer.build}",
    calls: if number % 2 == 0 { ["abort", "f{offer.site}"] } else { ["f{offer.site}"] },
    dump_bytes: offer.bytes,
  }

  Crash(report, GenericCalls { patterns: ["abort"] })
}

fn World.real_group(self, site: Site) -> Text? {
  @state.tally.group_of(crash_of(0, Offer { site, model: 0, build: 0, bytes: 0 }).signature_id)
}

fn World.together(self, a: Site, b: Site) -> Bool { @leaders[a] == @leaders[b] }

fn World.held_by(self, site: Site) -> List<Held> {
  @held.filter(it => @together(it.offer.site, site))
}

fn World.dumps_of(self, site: Site) -> List<Held> { @held_by(site).filter(it => it.is_stored()) }
fn World.used(self) -> Int { @held.sum(it => it.offer.bytes) }

// The dump that's chosen next, from a group that has more than `leave` still unchosen.
fn World.next_choice(self, unchosen: [Held], leave: Int, takes_extras: Bool) -> Held? {
  allowed = unchosen.filter(dump => {
    unchosen.count(it => @together(it.offer.site, dump.offer.site)) > leave
      and (takes_extras or dump.request is none)
  })

  allowed.max_by(dump => {
    group = unchosen.filter(it => @together(it.offer.site, dump.offer.site))
    is_like_another = (
      group.count(it => it.offer.model == dump.offer.model) > 1,
      group.count(it => it.offer.build == dump.offer.build) > 1,
    )

    group_id = @real_group(dump.offer.site) else ""
    (dump.request is none, group.size, group_id, is_like_another, -(dump.upload else 0))
  })
}

// Displaces dumps until at most `target` bytes are in use. If it can't, it displaces none.
fn World.make_room(
  edit self,
  target: Int,
  leave: Int,
  takes_extras: Bool,
  for_site: Site? = none,
) -> Bool {
  var unchosen = @held.filter(it => it.is_stored()), chosen = List<Held>(), used = @used()
  if for_site is some(own) { unchosen.retain(it => not @together(it.offer.site, own)) }
  while used > target {
    next = @next_choice(unchosen, leave, takes_extras) else return false
    unchosen.retain(it => it != next)
    used -= next.offer.bytes
    chosen.push(next)
  }

  for dump in reverse chosen {
    if used + dump.offer.bytes <= target {
      used += dump.offer.bytes
    } else {
      @held.retain(it => it != dump)
    }
  }

  true
}

fn World.wish_for(self, offer: Offer) -> Int? {
  List.filled_by(@wishes.size, at => at).first_where(at => {
    ask = @wishes[at].ask
    @together(ask.site, offer.site)
      and (ask.model else offer.model) == offer.model
      and (ask.build else offer.build) == offer.build
      and @held.count(it => it.request == at and not it.is_stored()) < @wishes[at].remaining
  })
}

fn World.report(edit self, offer: Offer) {
  outcome = intake.record(edit @state, edit @tx, crash_of(@reports.size, offer))
  expect not outcome.is_repeat
  @reports.push(offer)

  (held, wish) = (@held_by(offer.site), @wish_for(offer))
  adds_variety =
    held.all(it => it.offer.model != offer.model) or held.all(it => it.offer.build != offer.build)
  leave = if wish is none { held.size + 1 } else { 1 }
  if offer.bytes == 0 {
    expect outcome.decision == :declined(:no_dump)
  } else if offer.bytes > @largest {
    expect outcome.decision == :declined(:too_large)
  } else if @retired.has(offer.build) {
    expect outcome.decision == :declined(:retired_build)
  } else if not adds_variety and wish is none {
    expect outcome.decision == :declined(:nothing_new)
  } else if not @make_room(
    @limit - offer.bytes,
    leave,
    takes_extras: held.is_empty(),
    for_site: offer.site,
  ) {
    expect outcome.decision == :declined(:no_room)
  } else {
    :invited(id) = outcome.decision else panic("the dump should have been invited")
    @held.push(Held { id, offer, request: wish })
  }
}

// It picks among the invitations alone, since most of what's held is stored.
fn World.correct(edit self, pick: Pick, bytes: CorrectedSize) {
  open = List.filled_by(@held.size, at => at).filter(at => not @held[at].is_stored())
  if open.is_empty() { return }
  at = open[pick % open.size]
  (id, had) = (@held[at].id, @held[at].offer.bytes)
  if @used() - had + bytes > @limit or bytes > max(had, @largest) {
    expect correct_size(edit @state, @tx, id, bytes) fails error.Error { status: 409, .. }
  } else {
    expect correct_size(edit @state, @tx, id, bytes).sample.bytes == bytes
    @held[at].offer.bytes = bytes
  }
}

fn World.upload(edit self, at: Int) {
  held = @held.get(at) else return
  if held.is_stored() { return }
  tx = saved_state.fake_tx("lap1", Moment.from_ms(@uploads))
  store_dump(edit @state, tx, held.id, fake_file("x".repeat(held.offer.bytes)))
  if held.request is some(wish) and @wishes[wish].remaining > 0 { @wishes[wish].remaining -= 1 }
  @held[at].upload = @uploads
  @uploads += 1
}

fn World.is_live(self, site: Site) -> Bool {
  @wishes.any(it => @together(it.ask.site, site) and it.remaining > 0)
    or @reports.any(it => @together(it.site, site) and not @retired.has(it.build))
}

fn World.retire(edit self, build: Kind) {
  @retired.push_unique(build)
  var expected = Totals {}
  for leader in Set.of(@leaders).keys() {
    dumps = @dumps_of(leader)
    var going = dumps.filter(it => @retired.has(it.offer.build)).sorted_by(it => it.upload else 0)
    if going.size == dumps.size and @is_live(leader) { _ = going.pop() }
    expected.dumps_deleted += going.size
    expected.bytes_freed += going.sum(it => it.offer.bytes)
    if going.size == dumps.size and going.size > 0 { expected.groups_emptied += 1 }
    @held.retain(it => not going.has(it))
  }

  expect rehearse(@state, "b{build}") == expected
  @state.retired.put("b{build}", Retired {})
  expect delete_batch(edit @state, candidates(@state)) == expected
}

fn World.take_step(edit self, step: Step) {
  match step {
    :report(offer) => @report(offer)
    :report_and_upload(offer) => {
      @report(offer)
      @upload(@held.size - 1)
    }
    :repeat(at) => if @reports.get(at) is some(offer) {
      expect intake.record(edit @state, edit @tx, crash_of(at, offer)).is_repeat
    }
    :correct(pick, bytes) => @correct(pick, bytes)
    :upload(at) => @upload(at)
    :lapse(at) => if @held.get(at) is some(held) and not held.is_stored() {
      @state.shelf.release(@held.remove(at).id)
    }
    :delete(at) => if @held.get(at) is some(held) and held.is_stored() {
      @state.shelf.delete(@held.remove(at).id)
    }
    :request(ask) => if @real_group(ask.site) is some(group) {
      id = @tx.new_id()
      request = ExtraRequest {
        group,
        engineer: "erin",
        model: ask.model.map(model => "m{model}"),
        build: ask.build.map(build => "b{build}"),
        remaining: ask.count + 1,
      }

      @wishes.push(Wish { id, ask, remaining: request.remaining })
      @state.extras.requests.insert(id, request)
    }
    :cancel(at) => if at < @wishes.size {
      @state.extras.requests.remove(@wishes[at].id)
      @wishes[at].remaining = 0
    }
    :merge(a, b) => if @real_group(a) is some(source)
        and @real_group(b) is some(target)
        and not @together(a, b) {
      @state.merge(source, target)
      @leaders = @leaders.map(leader => if leader == @leaders[a] { @leaders[b] } else { leader })
    }
    :limit(limit) => {
      fits = @make_room(limit, 1, takes_extras: true)
      expect (shrink(edit @state.shelf, limit, utmost) is :fits) == fits
      if fits { (@state.shelf.limit, @limit) = (limit, limit) }
    }
    :largest(size) => (@state.shelf.largest_dump, @largest) = (size + 1, size + 1)
    :retire(build) => @retire(build)
    :restore(build) => {
      @state.retired.remove("b{build}")
      @retired.retain(it => it != build)
    }
  }
}

fn World.expect_to_agree(self) {
  shelf = @state.shelf
  expect shelf.used == @used() and @used() <= @limit
  expect shelf.dumps.all().keys() == @held.filter(it => it.is_stored()).map(it => it.id).sorted()
  expect shelf.invitations.all().keys()
    == @held.filter(it => not it.is_stored()).map(it => it.id).sorted()
  expect @state.tally.groups.all().values().sum(group => group.reports) == @reports.size
  expect @state.tally.by_build.all().values().sum(count => count.reports) == @reports.size
  for site in 0..4 {
    group = @real_group(site) else continue
    expect @state.tally.groups.get(group)?.reports == @reports.count(it => @together(it.site, site))
    expect shelf.dump_count(group) == @dumps_of(site).size
    expect (shelf.holdings.get(group)?.extras else 0)
      == @dumps_of(site).count(it => it.request is not none)
    for build in 0..3 {
      expect (@state.tally.by_build.get((group, "b{build}"))?.reports else 0)
        == @reports.count(it => @together(it.site, site) and it.build == build)
    }
  }

  for wish in @wishes {
    expect (@state.extras.requests.get(wish.id)?.remaining else 0) == wish.remaining
  }
}

// `first` is there to fill the shelf, so that the steps after it have something to displace.
test "the service agrees with a plain model" (
  first: [Offer; 16],
  steps: List<Step>,
  more: [Step; 30],
) {
  set_time_limit(120s)
  var world = World { tx: saved_state.fake_tx("lap1", Moment.epoch()) }
  opening: List<Step> = [:limit(14)]
  for step in opening + first.map(offer => Step.report_and_upload(offer)) + steps + copy more[..] {
    world.take_step(step)
    world.expect_to_agree()
  }
}
