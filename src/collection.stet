// A collection's records, sorted into the dated, the undated and those that weren't understood.
import ./dating { Dating }
import ./phrases { Reading }
import ./terms { Problem }
import ./years

// The objects that share a dating.
pub data Group { dating: Dating, objects: Size, digitized: Size } where digitized <= objects

// The objects that a histogram counts.
pub type Scope = whole | digitized

pub fn Group.count(self, scope: Scope) -> Size {
  match scope {
    :whole => @objects
    :digitized => @digitized
  }
}

// What a record's reading comes from.
pub type Source = phrase(Text) | year_columns(Dating)

// The phrase that stands for the source's records in the output.
pub fn Source.text(self) -> Text {
  match self {
    :phrase(phrase) => phrase
    :year_columns(dating) => "{years.span_text(dating.first, dating.last)} (year columns)"
  }
}

// The records that have one source, and how that source is read.
pub data Usage { reading: Reading, records: Size, digitized: Size }
  where digitized <= records and records > 0

pub fn Usage.count(self, scope: Scope) -> Size {
  match scope {
    :whole => @records
    :digitized => @digitized
  }
}

// The usages' records that have this dating, and are in the scope.
pub spec fn total_dated(usages: [Usage], dating: Dating, scope: Scope) -> Int {
  usages.sum(usage => if usage.reading == :dated(dating) { usage.count(scope) } else { 0 })
}

pub spec fn total_all_dated(usages: [Usage], scope: Scope) -> Int {
  usages.sum(usage => if usage.reading is :dated(_) { usage.count(scope) } else { 0 })
}

// The weight that so many objects put on the years from `from` up to, but not including, `until`.
pub spec fn weight_on(dating: Dating, objects: Int, from: Int, until: Int) -> Int {
  (dating.weight_before(until) - dating.weight_before(from)) * objects
}

pub spec fn Usage.weight(self, scope: Scope, from: Int, until: Int) -> Int {
  if @reading is :dated(dating) { weight_on(dating, @count(scope), from, until) } else { 0 }
}

pub spec fn total_weight(groups: [Group], scope: Scope, from: Int, until: Int) -> Int {
  groups.sum(group => weight_on(group.dating, group.count(scope), from, until))
}

// A phrase that wasn't understood, and the lines of the records that have it.
pub data Unread { phrase: Text, problem: Problem, lines: List<Int> }

// Such records are in two lists: those that count as not understood, and those that the year
// columns date.
pub type Listing = not_understood | from_columns

// One record, as it was added. Only proofs keep these.
pub data Record {
  line: Int,
  phrase: Text,
  phrase_reading: Reading,
  columns_dating: Dating?,  // what its year columns say
  is_digitized: Bool,
}

pub spec fn Record.is_from_columns(self) -> Bool {
  @phrase_reading is not :dated(_) and @columns_dating is not none
}

pub spec fn Record.source(self) -> Source {
  if @is_from_columns() and @columns_dating is some(dating) {
    :year_columns(dating)
  } else {
    :phrase(@phrase)
  }
}

pub spec fn Record.reading(self) -> Reading {
  if @is_from_columns() and @columns_dating is some(dating) {
    :dated(dating)
  } else {
    @phrase_reading
  }
}

// The records that have this dating, and are in the scope.
pub spec fn count_dated(added: [Record], dating: Dating, scope: Scope) -> Int {
  added.count(
    record => record.reading() == :dated(dating) and (scope == :whole or record.is_digitized)
  )
}

pub spec fn count_all_dated(added: [Record], scope: Scope) -> Int {
  added.count(record => record.reading() is :dated(_) and (scope == :whole or record.is_digitized))
}

pub spec fn count_with_source(added: [Record], source: Source, scope: Scope) -> Int {
  added.count(record => record.source() == source and (scope == :whole or record.is_digitized))
}

pub spec fn Record.is_listed(self, listing: Listing) -> Bool {
  @phrase_reading is :unread(_) and @is_from_columns() == (listing == :from_columns)
}

// The lines on which this phrase wasn't understood.
pub spec fn unread_lines(added: [Record], listing: Listing, phrase: Str) -> [Int] {
  added
    .filter(record => record.is_listed(listing) and record.phrase == phrase)
    .map(record => record.line)
}

// What's known of a phrase that gives no date. If it wasn't understood, it has a problem, and the
// lines of its records in each listing. If it says that there's no date, it has neither.
data Dateless { problem: Problem?, not_understood: List<Int> = [], from_columns: List<Int> = [] }
  where problem is not none or (not_understood.is_empty() and from_columns.is_empty())

fn Dateless.lines(self, listing: Listing) -> [Int] {
  match listing {
    :not_understood => @not_understood
    :from_columns => @from_columns
  }
}

pub type Collection {
  pub readonly added: ProofOnly<List<Record>> = proof_only([]),
  pub readonly records: Size = 0,
  pub readonly undated: Size = 0,
  pub readonly from_columns: Size = 0,  // these are among the dated
  pub readonly usages: Map<Source, Usage> = Map(),
  dateless: Map<Text, Dateless> = Map(),  // by phrase
}
  // No record goes missing, and none is counted twice.
  claim @records
    == total_all_dated(@usages.values(), :whole)
      + @undated
      + @dateless.values().sum(entry => entry.not_understood.size)

  claim @records == @added.size
  claim @undated == @added.count(record => record.reading() == :undated)
  claim @from_columns == @added.count(record => record.is_from_columns())

  // A record is counted under its own source, and is digitized there just if it was given so.
  claim every source: Source, scope: Scope {
    count_with_source(@added, source, scope)
      == if @usages.get(source) is some(usage) { usage.count(scope) } else { 0 }
  }

  claim every record in @added {
    @usages.get(record.source()) is some(usage) and usage.reading == record.reading()
  }

  claim every source, usage in @usages {
    if source is :year_columns(dating) { usage.reading == :dated(dating) }
  }

  // So a dated record is counted under its own dating.
  claim every dating: Dating, scope: Scope {
    total_dated(@usages.values(), dating, scope) == count_dated(@added, dating, scope)
  }

  claim every scope: Scope {
    total_all_dated(@usages.values(), scope) == count_all_dated(@added, scope)
  }

  // A record that wasn't understood is listed under its own phrase.
  claim every phrase: Text, listing: Listing {
    if @dateless.get(phrase) is some(entry) {
      entry.lines(listing) == unread_lines(@added, listing, phrase)
    } else {
      unread_lines(@added, listing, phrase).is_empty()
    }
  }

pub fn Collection.new() -> Collection {
  claim result.added.is_empty() and result.usages.is_empty()
  claim every phrase: Text { result.reading_of(phrase) is none }

  Collection {}
}

// Returns how the phrase was read, if some record has had it.
pub inline fn Collection.reading_of(self, phrase: Str) -> Reading? {
  if @usages.get(:phrase(phrase)) is some(usage) { return usage.reading }

  // The year columns may have dated every record that has it.
  entry = try @dateless.get(phrase)
  if entry.problem is some(problem) { :unread(problem) } else { :undated }
}

// `columns_dating` is what the record's year columns say, which is used only if its phrase isn't
// dated.
pub fn Collection.add(
  edit self,
  line: Int,
  phrase: Str,
  phrase_reading: Reading,
  is_digitized: Bool,
  columns_dating: Dating? = none,
) {
  proved require if @reading_of(phrase) is some(known) { known == phrase_reading }
  claim @records == old @records + 1
  claim @added
    == old @added + [Record { line, phrase, phrase_reading, columns_dating, is_digitized }]

  claim every other: Text {
    if @reading_of(other) is some(known) {
      if other == phrase { known == phrase_reading } else { (old self).reading_of(other) == known }
    }
  }

  // A dated phrase keeps its dating, whatever the year columns say. Any other gives way to them.
  claim every dating: Dating {
    total_dated(@usages.values(), dating, :whole)
      == total_dated((old @usages).values(), dating, :whole)
        + Int(if phrase_reading is :dated(own) { own == dating } else { columns_dating == dating })
  }

  // A phrase that isn't understood is listed, and by itself only a dated one adds to the histogram.
  claim if phrase_reading is :unread(_) {
    @dateless.get(phrase) is some(entry)
      and entry.lines(if columns_dating is none { :not_understood } else { :from_columns }).last()
        == line
  }

  claim if phrase_reading is not :dated(_) and columns_dating is none {
    every dating: Dating, scope: Scope {
      total_dated(@usages.values(), dating, scope)
        == total_dated((old @usages).values(), dating, scope)
    }
  }

  @added =
    proof_only(@added + [Record { line, phrase, phrase_reading, columns_dating, is_digitized }])
  @records += 1
  fallback: Dating? = if phrase_reading is :dated(_) { none } else { columns_dating }
  (source, reading) = if fallback is some(dating) {
    (Source.year_columns(dating), Reading.dated(dating))
  } else {
    (Source.phrase(phrase), phrase_reading)
  }

  if edit @usages.get(source) is some(usage) {
    usage.records += 1
    usage.digitized += Int(is_digitized)
  } else {
    @usages[source] = Usage { reading, records: 1, digitized: Int(is_digitized) }
  }

  if fallback is not none { @from_columns += 1 }

  if reading == :undated { @undated += 1 }
  if phrase_reading is :dated(_) { return }

  problem: Problem? = if phrase_reading is :unread(found) { found } else { none }
  edit entry = @dateless.get_or_insert_by(phrase, () => Dateless { problem })
  if problem is none { return }
  if fallback is none { entry.not_understood.push(line) } else { entry.from_columns.push(line) }
}

pub fn Collection.groups(self) -> List<Group> {
  // Each dating that a record has is here, with the number of its records, and none is repeated,
  // since the total is right too.
  claim every group in result {
    group.objects > 0 and every scope: Scope {
      group.count(scope) == count_dated(@added, group.dating, scope)
    }
  }

  claim every record in @added {
    if record.reading() is :dated(dating) { result.any(group => group.dating == dating) }
  }

  claim every scope: Scope {
    result.sum(group => group.count(scope)) == count_all_dated(@added, scope)
  }

  grouped(@usages.values())
}

// Gathers the dated records by their dating. The groups are sorted so that the trials don't depend
// on the order of the records.
pub fn grouped(usages: [Usage]) -> List<Group> {
  claim every group in result {
    group.objects > 0 and every scope: Scope {
      group.count(scope) == total_dated(usages, group.dating, scope)
    }
  }

  claim every usage in usages {
    if usage.reading is :dated(dating) { result.any(group => group.dating == dating) }
  }

  claim every scope: Scope {
    result.sum(group => group.count(scope)) == total_all_dated(usages, scope)
  }

  claim every scope: Scope, from: Int, until: Int {
    total_weight(result, scope, from, until)
      == usages.sum(usage => usage.weight(scope, from, until))
  }

  var by_dating = Map<Dating, Group>()
  for at, usage in usages {
    invariant every key, group in by_dating { group.dating == key and group.objects > 0 }
    invariant every key: Dating, scope: Scope {
      total_dated(usages[..at], key, scope)
        == if by_dating.get(key) is some(group) { group.count(scope) } else { 0 }
    }

    invariant every done in usages[..at] {
      if done.reading is :dated(key) { by_dating.has(key) }
    }

    invariant every scope: Scope {
      by_dating.values().sum(group => group.count(scope)) == total_all_dated(usages[..at], scope)
    }

    invariant every scope: Scope, from: Int, until: Int {
      total_weight(by_dating.values(), scope, from, until)
        == usages[..at].sum(done => done.weight(scope, from, until))
    }

    :dated(dating) = usage.reading else continue
    add_to_group(edit by_dating, dating, usage)
  }

  prove every usage in usages {
    if usage.reading is :dated(dating) { by_dating.values().has(by_dating[dating]) }
  }

  by_dating.values().sorted_by(group => {
    (group.dating.first, group.dating.last, group.dating.rise, group.dating.fall)
  })
}

fn add_to_group(edit by_dating: Map<Dating, Group>, dating: Dating, usage: Usage) {
  proved require every key, group in by_dating { group.dating == key }
  claim every scope: Scope, from: Int, until: Int {
    total_weight(by_dating.values(), scope, from, until)
      == total_weight((old by_dating).values(), scope, from, until)
        + weight_on(dating, usage.count(scope), from, until)
  }

  had = by_dating.get(dating) else Group { dating, objects: 0, digitized: 0 }
  group = Group {
    dating,
    objects: had.objects + usage.records,
    digitized: had.digitized + usage.digitized,
  }

  prove every scope: Scope, from: Int, until: Int {
    weight_on(dating, group.count(scope), from, until)
      == weight_on(dating, had.count(scope), from, until)
        + weight_on(dating, usage.count(scope), from, until)
  }

  by_dating[dating] = group
}

// The commonest phrase comes first, since it's the one most worth mending.
pub fn Collection.unread(self, listing: Listing = :not_understood) -> List<Unread> {
  claim every entry in result {
    not entry.lines.is_empty() and entry.lines == unread_lines(@added, listing, entry.phrase)
  }

  claim every record in @added {
    if record.is_listed(listing) { result.any(entry => entry.phrase == record.phrase) }
  }

  // No phrase is there twice.
  claim every phrase: Text { result.count(entry => entry.phrase == phrase) <= 1 }

  var list = List<Unread>()
  for phrase, entry in @dateless {
    invariant every unread in list {
      not unread.lines.is_empty() and unread.lines == unread_lines(@added, listing, unread.phrase)
    }

    invariant every other: Text {
      list.count(unread => unread.phrase == other)
        == Int(not _rest.has(other) and not unread_lines(@added, listing, other).is_empty())
    }

    if entry.problem is some(problem) and not entry.lines(listing).is_empty() {
      list.push(Unread { phrase, problem, lines: entry.lines(listing) })
    }
  }

  prove every record in @added {
    if record.is_listed(listing) {
      not unread_lines(@added, listing, record.phrase).is_empty()
        and list.count(unread => unread.phrase == record.phrase) == 1
    }
  }

  list.sort_by(unread => (-unread.lines.size, unread.phrase[..]))
  list
}
