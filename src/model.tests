// Takes generated steps on the real State and on a plain model of the spec. The model doesn't say
// which dumps are displaced. It's told, and checks that the choice was a fair one.
import server/attachments { fake_file }
import server/saved_state
import ./displacement { shrink, utmost }
import ./extras { ExtraRequest }
import ./intake { Crash }
import ./report { Report }
import ./signature { GenericCalls }
import ./state { State }

type Site = Int where 0 <= it < 4
type Kind = Int where 0 <= it < 3
type Pick = Int where 0 <= it < 8
type Limit = Int where 0 <= it <= 16

data Offer { site: Site, model: Kind, build: Kind, size: Kind }

type Step =
  | report(Offer)
  | report_and_upload(Offer)
  | repeat(Pick)
  | upload(Pick)
  | lapse(Pick)
  | delete(Pick)
  | request(Site, Kind)
  | merge(Site, Site)
  | limit(Limit)

fn Offer.bytes(self) -> Int { @size + 1 }

// A dump or an invitation. `request` is a position in the model's requests.
data Held { id: Text, offer: Offer, request: Int?, is_stored: Bool = false }
data Wish { id: Text, site: Site, model: Kind, remaining: Int }

type World {
  state: State = State {},
  tx: saved_state.Tx,
  limit: Int = 0,
  reports: List<Offer> = [],
  held: List<Held> = [],
  wishes: List<Wish> = [],
  leaders: List<Int> = [0, 1, 2, 3],  // Sites with the same leader are one group.
}

fn crash_of(number: Int, offer: Offer) -> Crash {
  report = Report {
    id: "{number}",
    model: "m{offer.model}",
    build: "b{offer.build}",
    calls: if number % 2 == 0 { ["abort", "f{offer.site}"] } else { ["f{offer.site}"] },
    dump_bytes: offer.bytes(),
  }

  Crash(report, GenericCalls { patterns: ["abort"] })
}

fn World.real_group(self, site: Site) -> Text? {
  @state.tally.group_of(crash_of(0, Offer { site, model: 0, build: 0, size: 0 }).signature_id)
}

fn World.together(self, a: Site, b: Site) -> Bool { @leaders[a] == @leaders[b] }

fn World.held_by(self, site: Site) -> List<Held> {
  @held.filter(it => @together(it.offer.site, site))
}

fn World.dumps_of(self, site: Site) -> List<Held> { @held_by(site).filter(it => it.is_stored) }
fn World.used(self) -> Int { @held.sum(it => it.offer.bytes()) }

// The bytes that can be freed however each group's last dump is chosen.
fn World.surely_spare(self) -> Int {
  Set.of(@leaders).keys().sum(leader => {
    sizes = @held
      .filter(it => it.is_stored and @leaders[it.offer.site] == leader)
      .map(it => it.offer.bytes())
    sizes.sum() - (sizes.max() else 0)
  })
}

// Drops the dumps that the real State has displaced. Their groups have to keep `leave` of them, and
// none of them may fit in the room that's left free.
fn World.note_displaced(edit self, leave: Int) -> List<Held> {
  gone = @held.filter(it => it.is_stored and not @state.shelf.dumps.has(it.id))
  @held.retain(it => not gone.has(it))
  for each in gone {
    expect @dumps_of(each.offer.site).size >= leave
    expect each.offer.bytes() > @state.shelf.limit - @state.shelf.used
  }

  gone
}

fn World.report(edit self, offer: Offer) {
  held = @held_by(offer.site)
  wish = List.filled_by(@wishes.size, at => at).first_where(at => {
    @together(@wishes[at].site, offer.site)
      and @wishes[at].model == offer.model
      and @held.count(it => it.request == at and not it.is_stored) < @wishes[at].remaining
  })

  adds_variety =
    held.all(it => it.offer.model != offer.model) or held.all(it => it.offer.build != offer.build)
  missing = @used() + offer.bytes() - @limit
  outcome = intake.record(edit @state, edit @tx, crash_of(@reports.size, offer))
  @reports.push(offer)
  expect not outcome.is_repeat
  expect (outcome.decision == :declined(:nothing_new)) == (not adds_variety and wish is none)
  if outcome.decision is :invited(id) {
    gone = @note_displaced(if wish is none { held.size + 1 } else { 1 })
    expect gone.is_empty() == (missing <= 0)
    expect held.is_empty() or gone.all(it => it.request is none)
    @held.push(Held { id, offer, request: wish })
  } else if outcome.decision == :declined(:no_room) {
    expect missing > if held.is_empty() { @surely_spare() } else { 0 }
  }
}

fn World.upload(edit self, at: Int) {
  held = @held.get(at) else return
  if held.is_stored { return }
  intake.store_dump(edit @state, @tx, held.id, fake_file("x".repeat(held.offer.bytes())))
  if held.request is some(wish) { @wishes[wish].remaining -= 1 }
  @held[at].is_stored = true
}

fn World.take_step(edit self, step: Step) {
  match step {
    :report(offer) => @report(offer)
    :report_and_upload(offer) => {
      @report(offer)
      @upload(@held.size - 1)
    }
    :repeat(at) => if @reports.get(at) is some(offer) {
      expect intake.record(edit @state, edit @tx, crash_of(at, offer)).is_repeat
    }
    :upload(at) => @upload(at)
    :lapse(at) => if @held.get(at) is some(held) and not held.is_stored {
      @state.shelf.withdraw(@held.remove(at).id)
    }
    :delete(at) => if @held.get(at) is some(held) and held.is_stored {
      @state.shelf.delete(@held.remove(at).id)
    }
    :request(site, model) => if @real_group(site) is some(group) {
      id = @tx.new_id()
      request = ExtraRequest {
        group,
        engineer: "erin",
        model: "m{model}",
        build: none,
        remaining: 2,
      }

      @state.extras.requests.insert(id, request)
      @wishes.push(Wish { id, site, model, remaining: 2 })
    }
    :merge(a, b) => if @real_group(a) is some(source)
        and @real_group(b) is some(target)
        and not @together(a, b) {
      @state.merge(source, target)
      @leaders = @leaders.map(leader => if leader == @leaders[a] { @leaders[b] } else { leader })
    }
    :limit(limit) => if shrink(edit @state.shelf, limit, utmost) is :made {
      excess = @used() - limit
      @state.shelf.limit = limit
      @limit = limit
      expect @note_displaced(1).is_empty() == (excess <= 0)
    } else {
      expect @used() - @surely_spare() > limit
    }
  }
}

fn World.expect_to_agree(self) {
  shelf = @state.shelf
  expect shelf.used == @used() and @used() <= @limit
  expect shelf.dumps.all().keys() == @held.filter(it => it.is_stored).map(it => it.id).sorted()
  expect shelf.invitations.all().keys()
    == @held.filter(it => not it.is_stored).map(it => it.id).sorted()
  expect @state.tally.groups.all().values().sum(group => group.reports) == @reports.size
  for site in 0..4 {
    group = @real_group(site) else continue
    expect @state.tally.groups.get(group)?.reports == @reports.count(it => @together(it.site, site))
    expect shelf.dump_count(group) == @dumps_of(site).size
    expect (shelf.holdings.get(group)?.extras else 0)
      == @dumps_of(site).count(it => it.request is not none)
  }

  for wish in @wishes {
    expect (@state.extras.requests.get(wish.id)?.remaining else 0) == wish.remaining
  }
}

// `first` is there to fill the shelf, so that the steps after it have something to displace.
test "the service agrees with a plain model" (
  first: [Offer; 12],
  steps: List<Step>,
  more: [Step; 30],
) {
  set_time_limit(120s)
  var world = World { tx: saved_state.fake_tx("lap1", Moment.epoch()) }
  opening: List<Step> = [:limit(14)]
  for step in opening + first.map(offer => Step.report_and_upload(offer)) + steps + copy more[..] {
    world.take_step(step)
    world.expect_to_agree()
  }
}
