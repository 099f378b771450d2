// Matches the names that an editor chooses, and those in the history, with the standards' papers.
import ./history { PaperId, Run }
import ./standards { Standards }

// The papers that have a history but no standards, each as its first run writes it.
pub data UnlistedPapers { names: List<Text> }

pub fn UnlistedPapers.advice(self) -> Text {
  `correct each name, or list a paper that has left with "editions": []`
}

pub UnlistedPapers is Shown {
  fn text(self) -> Text {
    "the standards don't list {@names.map(name => "\"{name}\"").join(" or ")}, so {@advice()}"
  }
}

// The chosen names that match no paper, each as it's first given.
pub data UnknownPapers { names: List<Text> }

pub UnknownPapers is Shown {
  fn text(self) -> Text {
    "no paper in the standards is called {@names.map(name => "\"{name}\"").join(" or ")}"
  }
}

// Which papers get verdicts.
pub type Choice = every_paper | only(Set<PaperId>)

pub fn Choice.of(names: [Text], standards: Standards) -> Choice {
  claim succeeds == every name in names { is_listed(PaperId.of(name), standards) }
  claim if fails UnknownPapers { names: unknown } { are_the_unknown(unknown, names, standards) }
  claim if succeeds {
    every id: PaperId { result.has(id) == is_named(id, names) }
  }

  listed = Set.of(standards.papers.map(paper => paper.id()))
  var chosen = Set<PaperId>(), unknown = List<Text>()
  for at, name in names {
    invariant every each: PaperId { chosen.has(each) == is_named(each, names[..at]) }
    invariant are_the_unknown(unknown, names[..at], standards)

    id = PaperId.of(name)
    if chosen.add(id) and not listed.has(id) { unknown.push(name) }
  }

  if not unknown.is_empty() { fail UnknownPapers { names: unknown } }
  :only(chosen)
}

pub fn Choice.has(self, paper: PaperId) -> Bool {
  match self {
    :every_paper => true
    :only(chosen) => chosen.has(paper)
  }
}

pub fn unlisted_papers(archive: [Run], standards: Standards) -> List<Text> {
  claim are_the_unlisted(result, archive, standards)

  var seen = Set.of(standards.papers.map(paper => paper.id())), names = List<Text>()
  for at, run in archive {
    invariant are_the_unlisted(names, archive[..at], standards)
    invariant every id: PaperId {
      seen.has(id) == (is_listed(id, standards) or is_named(id, names))
    }

    if seen.has(run.paper) { continue }
    _ = seen.add(run.paper)
    names.push(run.paper_name)
  }

  names
}

// The rest of this file says which names are refused, for the claims above.

pub spec fn is_listed(id: PaperId, standards: Standards) -> Bool {
  any paper in standards.papers { paper.id() == id }
}

pub spec fn is_named(id: PaperId, names: [Text]) -> Bool {
  any name in names { PaperId.of(name) == id }
}

// Each name is an unlisted paper's, as some run writes it, and each such paper has just one.
pub spec fn are_the_unlisted(names: [Text], archive: [Run], standards: Standards) -> Bool {
  names.all_distinct(name => PaperId.of(name))
    and (every name in names {
      any run in archive {
        run.paper_name == name and not is_listed(run.paper, standards)
      }
    })
    and every run in archive {
      is_listed(run.paper, standards) or is_named(run.paper, names)
    }
}

// Each is a given name that matches no paper, and each such name is there once, however it's typed.
pub spec fn are_the_unknown(unknown: [Text], given: [Text], standards: Standards) -> Bool {
  unknown.all_distinct(name => PaperId.of(name))
    and (every name in unknown {
      given.has(name) and not is_listed(PaperId.of(name), standards)
    })
    and every name in given {
      is_listed(PaperId.of(name), standards) or is_named(PaperId.of(name), unknown)
    }
}
