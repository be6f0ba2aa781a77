// A chain seen as a tree, in which each piece hangs from another.
import ./chain { Chain }
import ./grid { Point }

pub data Link { parent: Int, child: Int, at: Point }

// The hinges that can be reached from these pieces, with each parent's link before its children's.
pub fn links_from(chain: Chain, roots: [Int]) -> List<Link> {
  var links = List<Link>()
  var reached = Set.of(roots)
  while chain.hinges.first_where(it => reached.has(it.first) != reached.has(it.second))
      is some(hinge) {
    (parent, child) = if reached.has(hinge.first) {
      (hinge.first, hinge.second)
    } else {
      (hinge.second, hinge.first)
    }

    links.push(Link { parent, child, at: hinge.at })
    reached.add(child)
  }

  links
}
