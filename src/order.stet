// An order, and its items. Each item is a sign to make or an old one to remove.
import error
import server/store
import ./names { Name }
import ./road_map { RoadMap }
import ./sign { Sign }
import ./works { Baseline, Works }

// The works and their baseline can be as large as a map, so they're frozen, and reading an order
// doesn't copy them.
pub data Order {
  title: Name,
  released_at: Moment? = none,
  works: Frozen<Works> = Frozen.of(Works {}),
  baseline: Frozen<Baseline> = Frozen.of(Baseline {}),
}

pub fn Order.shown_works(self) -> Works? {
  if @works.is_empty() { none } else { @works.value }
}

pub type Reason = Text
  where not it.is_blank() and it.char_count() <= 2_000, "must have 1 to 2,000 characters"

pub type Verdict = approved | rejected(Reason)

// `official` is the name of the person who decided for the township.
pub data Decision { verdict: Verdict, township: Name, official: Text, at: Moment }

// `removes` is the id of the standing sign that's to come down, and `sign` is then a copy of it.
pub data Item { sign: Sign, removes: Text? = none, revision: Int = 1, decision: Decision? = none }

// An item is obsolete if its position has left the map, or the sign that it removes is already
// gone.
pub type Status = pending | approved | rejected | obsolete | released

pub fn Item.correct(edit self, sign: Sign) {
  claim @sign == sign
  claim if sign == old @sign {
    self == old self
  } else {
    @decision is none and @revision > old @revision
  }

  if sign == @sign { return }
  @sign = sign
  @revise()
}

// The township has to look at the item again.
pub fn Item.revise(edit self) {
  @revision += 1
  @decision = none
}

pub spec fn Item.is_revision_of(self, earlier: Item) -> Bool {
  @sign == earlier.sign
    and @removes == earlier.removes
    and @revision > earlier.revision
    and @decision is none
}

// `seen` is the revision that the official was looking at.
pub fn Item.decide(edit self, seen: Int, decision: Decision) {
  claim fails == (seen != @revision)
  claim self == if succeeds { Item { ..old self, decision } } else { old self }

  if seen != @revision {
    fail error.conflict(
      "The proof is at revision {@revision}. Look at it again.",
      code: "stale_revision",
    )
  }

  @decision = decision
}

// An order as earlier builds stored it, with its baseline in two fields.
data OrderV1 {
  title: Name,
  released_at: Moment? = none,
  works: Frozen<Works> = Frozen.of(Works {}),
  site: Frozen<RoadMap> = Frozen.of(RoadMap { roads: Map(), places: Map() }),
  junctions: Frozen<Map<Name, Bool>> = Frozen.of(Map()),
}

pub OrderV1 is store.Row

pub Order is store.Row {
  version = 2

  fn upgrade(take old: OrderV1) -> Order {
    baseline = Baseline {
      roads: old.site.roads,
      places: old.site.places,
      junctions: old.junctions.value,
    }

    Order {
      title: old.title,
      released_at: old.released_at,
      works: old.works,
      baseline: Frozen.of(baseline),
    }
  }
}
