// The forms' spellings, arranged to be looked up a character at a time.
import ./forms { Findable }

pub type Node = Size

pub const root: Node = 0

type Edges = Map<(Node, Char), Node>

pub type Trie {
  edges: Edges = Map(),
  ends: Map<Node, List<Size>> = Map(),  // the forms whose spellings end at a node
}

// Where some characters lead from the root.
pub spec fn Trie.node_of(self, chars: [Char]) -> Node? { walk(@edges, chars) }

pub spec fn Trie.child_of(self, node: Node, char: Char) -> Node? { @edges.get((node, char)) }
pub spec fn Trie.forms_of(self, node: Node) -> [Size] { listed(@ends, node) }

// Each spelling leads somewhere, and what's listed there is just the forms that are spelled so.
pub spec fn Trie.holds(self, forms: [any Findable]) -> Bool {
  is_tree(@edges) and lists(@edges, @ends, forms, forms.size)
}

pub fn Trie.new(forms: [any Findable]) -> Trie {
  claim result.holds(forms)

  var edges: Edges = Map(), ends = Map<Node, List<Size>>()
  for index, form in forms {
    invariant is_tree(edges) and lists(edges, ends, forms, index)

    spec before = edges
    node = add_path(edit edges, form.spelled().char_list())
    prove every each in 0..index {
      walk(edges, forms[each].spelled().char_list())
        == walk(before, forms[each].spelled().char_list())
    } by {
      paths_are_kept(before, edges, forms[each].spelled().char_list())
    }

    prove lists(edges, ends, forms, index)

    spec had = ends
    ends.get_or_insert(node, []).push(index)
    prove listed(ends, node) == listed(had, node) + [index]
    prove every other: Node { other == node or listed(ends, other) == listed(had, other) }
  }

  Trie { edges, ends }
}

pub fn Trie.child(self, node: Node, char: Char) -> Node? {
  claim result == @child_of(node, char)

  @edges.get((node, char))
}

pub fn Trie.forms_at(self, node: Node) -> [Size] {
  claim result == @forms_of(node)

  @ends.get(node) else []
}

fn add_path(edit edges: Edges, chars: [Char]) -> Node {
  proved require is_tree(edges)
  claim is_tree(edges) and extends(old edges, edges) and walk(edges, chars) == result

  var node = root
  for at, char in chars {
    invariant is_tree(edges) and extends(old edges, edges) and walk(edges, chars[..at]) == node

    spec before = edges
    unused = edges.size + 1
    node = edges.get_or_insert((node, char), unused)
    proof paths_are_kept(before, edges, chars[..at])
  }

  node
}

spec fn walk(edges: Edges, chars: [Char]) -> Node? {
  last = chars.last() else return root
  parent = walk(edges, chars[..chars.size - 1]) else return none
  edges.get((parent, last))
}

spec fn listed(ends: Map<Node, List<Size>>, node: Node) -> [Size] { ends.get(node) else [] }

// No edge leads to the root, and no two lead to the same node.
spec fn is_tree(edges: Edges) -> Bool {
  every edge, node in edges {
    root < node <= edges.size and every other, same in edges { same != node or other == edge }
  }
}

spec fn extends(edges: Edges, more: Edges) -> Bool {
  every edge, node in edges { more.get(edge) == node }
}

// The first `count` forms are listed in order, each where its spelling leads, and nothing else is.
spec fn lists(
  edges: Edges,
  ends: Map<Node, List<Size>>,
  forms: [any Findable],
  count: Int,
) -> Bool {
  require count <= forms.size

  (every form in 0..count {
    walk(edges, forms[form].spelled().char_list()) is some(node) and listed(ends, node).has(form)
  })
    and every node: Node {
      is_rising(listed(ends, node)) and every form in listed(ends, node) {
        form < count and walk(edges, forms[form].spelled().char_list()) == node
      }
    }
}

pub spec fn is_rising(forms: [Size]) -> Bool {
  every j in 0..forms.size {
    every i in 0..j { forms[i] < forms[j] }
  }
}

proof fn paths_are_kept(edges: Edges, more: Edges, chars: [Char]) {
  require extends(edges, more)
  claim walk(edges, chars) is none or walk(more, chars) == walk(edges, chars)

  if chars.size > 0 { paths_are_kept(edges, more, chars[..chars.size - 1]) }
}

proof fn one_path_to_each_node(edges: Edges, a: [Char], b: [Char]) {
  require is_tree(edges)
  claim if walk(edges, a) is some(node) and walk(edges, b) == node { a == b }

  if a.size > 0 and b.size > 0 {
    one_path_to_each_node(edges, a[..a.size - 1], b[..b.size - 1])
  }
}

// A lookup gives the forms that have that spelling, and no others.
pub proof fn lookup_is_exact(trie: Trie, forms: [any Findable], chars: [Char]) {
  require trie.holds(forms)
  claim every form in 0..forms.size {
    (forms[form].spelled().char_list() == chars)
      == (trie.node_of(chars) is some(node) and trie.forms_of(node).has(form))
  } by {
    one_path_to_each_node(trie.edges, chars, forms[form].spelled().char_list())
  }

  claim if trie.node_of(chars) is some(node) {
    is_rising(trie.forms_of(node)) and every form in trie.forms_of(node) { form < forms.size }
  }
}
