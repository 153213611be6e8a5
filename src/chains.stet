// Finds who is joined to whom by a chain of links. Examiners are numbered from 0 here.
import graph { UnionFind }

pub type Link = (Size, Size)

// No link leads from inside `side` to outside it.
pub spec fn is_cut_off(side: [Int], links: [Link]) -> Bool {
  every link in links { side.has(link.0) == side.has(link.1) }
}

// A chain joins two examiners just when there's no way to part them without cutting a link.
pub spec fn is_chained(links: [Link], a: Int, b: Int) -> Bool {
  every side: List<Int> {
    if is_cut_off(side, links) { side.has(a) == side.has(b) }
  }
}

// This guards against a definition under which everyone is chained.
pub proof fn unlinked_is_unchained(links: [Link], a: Size, b: Size) {
  require a != b, every link in links { link.0 != a and link.1 != a }
  claim not is_chained(links, a, b)

  spec alone: List<Int> = [a]
  prove is_cut_off(alone, links) and alone.has(a) and not alone.has(b)
}

// Returns a leader for each examiner. Two have the same one just when a chain joins them.
pub fn leaders(size: Size, links: [Link]) -> List<Size> {
  require every link in links { link.0 < size and link.1 < size }
  claim result.size == size
  claim every at in 0..size { is_chained(links, at, result[at]) }
  claim every link in links { result[link.0] == result[link.1] }

  var groups = UnionFind()
  for done, link in links {
    invariant every at: Int { is_chained(links, at, groups.smallest_in_set(at)) }
    invariant every earlier in links[..done] {
      groups.smallest_in_set(earlier.0) == groups.smallest_in_set(earlier.1)
    }

    _ = groups.union(link.0, link.1)
  }

  groups.labels(size)
}

expect leaders(0, []) == []
expect leaders(6, [(4, 2), (1, 5), (2, 0), (4, 0)]) == [0, 1, 0, 3, 0, 1]
