// A collection's records, sorted into the dated, the undated and those that weren't understood.
import ./dating { Dating }
import ./phrases { Reading }
import ./terms { Problem }

// The objects that share a dating.
pub data Group { dating: Dating, objects: Size, digitized: Size } where digitized <= objects

// The objects that a histogram counts.
pub type Scope = whole | digitized

pub fn Group.count(self, scope: Scope) -> Size {
  match scope {
    :whole => @objects
    :digitized => @digitized
  }
}

// A phrase that wasn't understood, and the lines of the records that have it.
pub data Unread { phrase: Text, problem: Problem, lines: List<Int> }

pub type Collection {
  pub readonly records: Size = 0,
  pub readonly undated: Size = 0,
  by_dating: Map<Dating, Group> = Map(),
  by_phrase: Map<Text, Unread> = Map(),
}
  // No record goes missing, and none is counted twice.
  claim @records
    == @by_dating.values().sum(group => group.objects)
      + @undated
      + @by_phrase.values().sum(unread => unread.lines.size)

pub fn Collection.new() -> Collection { Collection {} }

pub fn Collection.add(edit self, line: Int, phrase: Str, reading: Reading, is_digitized: Bool) {
  claim @records == old @records + 1

  // A phrase that isn't understood is listed, and only a dated one adds to the histogram.
  claim if reading is :unread(_) {
    @by_phrase.get(phrase) is some(unread) and unread.lines.last() == line
  }

  claim if reading is not :dated(_) { identical(@by_dating, old @by_dating) }

  @records += 1
  match reading {
    :undated => @undated += 1
    :unread(problem) => {
      @by_phrase.get_or_insert(phrase, Unread { phrase, problem, lines: [] }).lines.push(line)
    }
    :dated(dating) => {
      edit group = @by_dating.get_or_insert(dating, Group { dating, objects: 0, digitized: 0 })
      group.objects += 1
      if is_digitized { group.digitized += 1 }
    }
  }
}

// These are sorted so that the trials don't depend on the order of the records.
pub fn Collection.groups(self) -> List<Group> {
  claim result.sum(group => group.objects) == @by_dating.values().sum(group => group.objects)

  @by_dating.values().sorted_by(group => {
    (group.dating.first, group.dating.last, group.dating.rise, group.dating.fall)
  })
}

// The commonest phrase comes first, since it's the one most worth mending.
pub fn Collection.unread(self) -> List<Unread> {
  claim is_permutation(result, @by_phrase.values())

  @by_phrase.values().sorted_by(unread => (-unread.lines.size, unread.phrase[..]))
}
