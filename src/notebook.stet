// Remembers how the long demand tests turned out, since a search asks for many of them again, and a
// try for most of those that the one before it did.
import ./demand { Core, Load, Verdict, effort_needed, names_overload, passes }

// A test of one more load, on a core that has the first `count` of a page's loads.
data Question { count: Size, extra: Load, effort: Size }

// The tests of one core, as it gained these loads.
type Page {
  loads: List<Load>,
  verdicts: Map<Question, Verdict>,
  not_overloaded: Set<Question>,
  last_overload: Int? = none,
}
  claim if @last_overload is some(span) { span >= 0 }
  claim every asked, verdict in @verdicts {
    asked.count <= @loads.size
      and is_right(verdict, @loads[..asked.count], asked.extra, asked.effort)
  }
  claim every asked in @not_overloaded {
    asked.count <= @loads.size
      and finds_no_overload(@loads[..asked.count], asked.extra, asked.effort)
  }

pub type Notebook { pages: Map<Size, Page> }

pub spec fn is_right(verdict: Verdict, loads: [Load], extra: Load, effort: Size) -> Bool {
  match verdict {
    :fits => passes(loads + [extra]) and effort_needed(loads, extra) <= effort
    :overloaded(span) => names_overload(loads + [extra], span)
    :undecided => effort_needed(loads, extra) > effort
  }
}

pub spec fn finds_no_overload(loads: [Load], extra: Load, effort: Size) -> Bool {
  every core: Core {
    if core.loads == loads and core.verdict_on(extra, effort) returns verdict {
      verdict is not :overloaded(_)
    }
  }
}

pub fn Notebook.new() -> Notebook { Notebook { pages: Map() } }

pub fn Notebook.verdict(self, index: Size, core: Core, extra: Load, effort: Size) -> Verdict? {
  claim if result is some(verdict) { is_right(verdict, core.loads, extra, effort) }

  page = try @pages.get(index)
  verdict = try page.verdicts.get(Question { count: core.loads.size, extra, effort })
  if page.loads.starts_with(core.loads) { verdict } else { none }
}

// The span of the core's last overload that was noted.
pub fn Notebook.last_overload(self, index: Size) -> Int? {
  claim if result is some(span) { span >= 0 }

  (try @pages.get(index)).last_overload
}

pub fn Notebook.has_no_overload(self, index: Size, core: Core, extra: Load, effort: Size) -> Bool {
  claim if result { finds_no_overload(core.loads, extra, effort) }

  page = @pages.get(index) else return false
  page.not_overloaded.has(Question { count: core.loads.size, extra, effort })
    and page.loads.starts_with(core.loads)
}

pub fn Notebook.note_verdict(
  edit self,
  index: Size,
  core: Core,
  extra: Load,
  effort: Size,
  verdict: Verdict,
) {
  proved require is_right(verdict, core.loads, extra, effort)

  @pages.get_or_insert_by(index, () => Page.new()).note_verdict(core, extra, effort, verdict)
}

pub fn Notebook.note_no_overload(edit self, index: Size, core: Core, extra: Load, effort: Size) {
  proved require finds_no_overload(core.loads, extra, effort)

  @pages.get_or_insert_by(index, () => Page.new()).note_no_overload(core, extra, effort)
}

fn Page.new() -> Page { Page { loads: [], verdicts: Map(), not_overloaded: Set() } }

fn Page.note_verdict(edit self, core: Core, extra: Load, effort: Size, verdict: Verdict) {
  proved require is_right(verdict, core.loads, extra, effort)

  @follow(core.loads)
  @verdicts[Question { count: core.loads.size, extra, effort }] = verdict
  if verdict is :overloaded(some(span)) { @last_overload = span }
}

fn Page.note_no_overload(edit self, core: Core, extra: Load, effort: Size) {
  proved require finds_no_overload(core.loads, extra, effort)

  @follow(core.loads)
  @not_overloaded.add(Question { count: core.loads.size, extra, effort })
}

// Makes the page's loads begin with these, and forgets the tests of any that differ.
fn Page.follow(edit self, loads: [Load]) {
  claim loads.size <= @loads.size, @loads[..loads.size] == loads

  same = @loads.common_prefix(loads).size
  if same == loads.size { return }
  if same < @loads.size {
    @verdicts.retain((asked, _) => asked.count <= same)
    @not_overloaded.retain(asked => asked.count <= same)
    @loads.truncate(same)
  }

  @loads.extend(loads[same..])
}
