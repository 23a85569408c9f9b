// The replies to one student's `start`, and to each `more` after it.
import ./listing { Listing }
import ./protocol { Count, Page, Preview, Reply, Start }
import ./request { Request }
import ./rules
import ./stream { Stream }
import ./timetable { Timetable }

pub type Inquiry {
  pub readonly request: Request,
  pub readonly shown: ProofOnly<List<Timetable>> = proof_only([]),  // in all the replies so far
  pub readonly previewed: ProofOnly<Preview?> = proof_only(none),   // in the last reply
  stream: Stream,
}
  claim identical(@stream.search.problem, @request.problem)
  claim identical(@stream.scorer(), @request.scorer)
  claim @request.shows_all(@shown, @stream.given())
  claim every picks in @stream.given() { @request.problem.fits(@stream.search.items, picks) }
  claim if @previewed is some(preview) {
    @stream.best_so_far() is some(picks) and @request.is_preview_of(preview, picks)
  }

pub fn Inquiry.new(take asked: Request) -> Inquiry {
  claim identical(result.request, asked) and result.shown.size == 0 and result.previewed is none

  Inquiry { stream: Stream(asked.problem, asked.scorer), request: asked }
}

// Whether it's the search for this call in this catalog, and has shown just these timetables.
pub spec fn Inquiry.is_at(self, listed: Listing, call: Start, shown: [Timetable]) -> Bool {
  @request.listed == listed and @request.call == call and identical(@shown, shown)
}

pub spec fn Inquiry.steps_left(self) -> Int {
  claim result >= 0

  @stream.steps_left()
}

pub fn Inquiry.next_reply(edit self, count: Count, share: Int) -> Reply {
  require share > 0
  claim identical(@request, old @request)
  claim identical(@shown, old @shown + rules.timetables_in(result))
  claim rules.is_right_reply(@request.listed, @request.call, @shown, count, result)
  claim rules.is_ranked(@request.listed, @request.call, @shown, result)
  claim rules.has_right_preview(@request.listed, @request.call, @shown, old @previewed, result)
  claim identical(@previewed, rules.preview_in(result))

  // Only so many replies can leave it paused.
  claim terminates
  claim result is :done(_) | :conflict(_) or @steps_left() < (old self).steps_left()

  spec best_before = @stream.best_so_far()
  prove if best_before is some(picks) { @request.problem.fits(@stream.search.items, picks) }
  found = @stream.next_page(count, share)
  spec items = @stream.search.items
  page = Page {
    id: @request.id,
    timetables: @request.describe_all(found.timetables),
    scores: @request.score_all(found.timetables),
    preview: @stream.preview().map(picks => @request.preview(picks)),
  }

  @shown = proof_only(@shown + page.timetables)
  @previewed = proof_only(page.preview)

  prove every index, picks in found.timetables {
    rules.is_right_timetable(@request.listed, @request.call, page.timetables[index])
  } by {
    request.timetable_is_right(@request, items, page.timetables[index], picks)
  }

  proof request.pages_add_up(
    @request,
    old @shown,
    (old @stream).given(),
    page.timetables,
    found.timetables,
  )
  proof request.nothing_repeats(@request, items, @stream.given(), @shown)

  prove every index, picks in found.timetables {
    if page.scores is some(scores) {
      rules.is_true_score(@request.listed, @request.call, page.timetables[index], scores[index])
    }
  } by {
    request.score_is_true(@request, page.timetables[index], picks)
  }

  proof request.best_come_first(@request, items, @stream.given(), @shown)

  proof request.preview_is_right(
    @request,
    items,
    old @previewed,
    best_before,
    page.preview,
    @stream.best_so_far(),
  )

  spec timetables = page.timetables
  reply: Reply = match found.status {
    :more => :more(page)
    :searching => :searching(page)
    :done => {
      prove every index, picks in @stream.given() {
        @request.offers_all_in(@shown[index], picks)
      } by {
        request.timetable_offers_all(@request, items, @shown[index], picks)
      }

      proof request.nothing_is_missing(@request, items, @stream.given(), @shown)
      :done(page)
    }
    :narrowing(suspects) => :narrowing(@request.name_conflict(suspects))
    :conflict(culprits) => :conflict(@request.name_conflict(culprits))
  }

  prove identical(rules.timetables_in(reply), timetables)
  prove identical(rules.preview_in(reply), @previewed)
  reply
}
