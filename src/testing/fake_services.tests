// The two services that the tests of the whole command ask, which note all that they've told it.
import json
import server/scenarios { FakeResponse, PeerRequest, Peers }
import ../model { Supplier, Told }
import ../reading { Millionths }

// A new edition of one ranking, which comes out once this many requests have been made in all.
pub data Revision { peer: Text, after: Size, suppliers: List<Supplier> }

// Each ranking starts at edition e0, which has `suppliers`. The revisions are e1, e2 and so on, and
// the spare editions are numbered on from those.
pub shared type Rankings {
  pub suppliers: List<Supplier> = [],
  pub revisions: List<Revision> = [],
  pub keeps_old_editions: Bool = false,

  // A service that has turns answers from those editions in rotation, as several servers behind one
  // address might. A spare edition never comes out by itself, so only a turn serves it.
  pub turns: Map<Text, List<Text>> = Map(),
  pub spare_editions: List<List<Supplier>> = [],

  pub page_size: Size = 2,
  pub point: Millionths = 1,                    // What each point of a supplier's score is worth.
  pub dropped: Set<Int> = Set(),                // These requests, counted from 0, get no answer.
  pub refused: Map<Int, FakeResponse> = Map(),  // And these get the wrong one.

  // The rest is what has happened.
  pub requests: Size = 0,
  pub arrivals: List<Moment> = [],
  pub asked: List<Text> = [],
  pub told: [Told; 2] = [Told {}, Told {}],  // The first is the quality service's.
  pub unchecked: [Told; 2] = [Told {}, Told {}],  // This is saved, but doesn't count yet.
  pub earlier_requests: Size = 0,  // These were made before this run.
  pub repeats: Size = 0,  // These asked for something that had been told, and still counted.
  // This run's answers that undid what was told, apart from checks.
  pub changes: [Size; 2] = [0, 0],
}

pub Rankings is Peers {
  fn respond(edit self, request: PeerRequest) -> FakeResponse {
    expect @changes.all(count => count < 5)  // No request follows a ranking's fifth change.

    latest =
      @revisions.find_last_where(each => each.peer == request.peer and each.after <= @requests)
    var edition = if latest is some(at) { "e{at + 1}" } else { "e0" }
    if @keeps_old_editions and request.query.get("edition") is some(asked) { edition = asked }
    if edit @turns.get(request.peer) is some(editions) {
      edition = editions.remove(0)
      editions.push(edition)
    }

    @requests += 1
    @arrivals.push(request.at)
    subject = request.query.get("id") else request.query["offset"]
    @asked.push("{request.peer} {subject} {request.query.get("edition") else "any"}")
    if @refused.get(@requests - 1) is some(refusal) { return refusal }
    if @dropped.has(@requests - 1) { return FakeResponse { status: 0 } }

    is_quality = request.peer == "quality"
    entries = model.ranking(
      @suppliers_in(edition),
      each => if is_quality { each.quality } else { each.punctuality },
      @point,
    )

    side = if is_quality { 0 } else { 1 }
    edit told = @told[side]
    if told.edition is some(earlier) and earlier != edition { @changes[side] += 1 }
    match request.route {
      ["GET", "ranking"] => {
        offset = request.query["offset"].to_int() else panic("the offset is a number")
        page = model.page(entries, edition, offset, @page_size)
        if offset < told.top.size { @repeats += 1 }
        held = replace(edit @unchecked[side], Told {})
        told = if held.edition is none { told.after_page(page) } else { held.after_check(page) }
        FakeResponse { body: json.encode(page) }
      }
      ["GET", "score"] => {
        id = request.query["id"]
        lookup = model.lookup(entries, edition, id)
        if (told.top + told.looked_up).any(entry => entry.id == id) { @repeats += 1 }
        told = told.after_lookup(lookup)
        FakeResponse { body: json.encode(lookup) }
      }
      else => FakeResponse { status: 404 }
    }
  }
}

// Goes back to before the first request, so that the same editions come out again for another run.
pub fn Rankings.rewind(edit self) {
  @requests = 0
  @refused = Map()
  @asked = []
  @changes = [0, 0]
  @told = [Told {}, Told {}]
}

// Begins a run that has all that the earlier ones were told in its file.
pub fn Rankings.go_on(edit self, as_saved: Bool) {
  @earlier_requests = @requests
  @changes = [0, 0]
  for side in 0..2 {
    had = if @told[side].edition is none { @unchecked[side] } else { @told[side] }
    held = Told { ..had, began_earlier: had.edition is not none }
    (@told[side], @unchecked[side]) = if as_saved { (held, Told {}) } else { (Told {}, held) }
  }
}

pub fn Rankings.suppliers_in(self, edition: Str) -> List<Supplier> {
  number = edition[1..].to_int() else panic("that isn't one of the fake's editions")
  if number == 0 { return @suppliers }
  later = @revisions.map(each => each.suppliers) + @spare_editions
  later[number - 1]
}
