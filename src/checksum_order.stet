// The order to compute checksums in, since one may cover another.
import graph
import ./fields { Field, are_in_order, count_before }

// Whether these are just the checksums among the fields, and none reads itself or a later one.
pub spec fn is_computing_order(checksums: [Field], fields: [Field]) -> Bool {
  (every field in checksums { field.is_checksum() and fields.has(field) })
    and (every field in fields {
      if field.is_checksum() { checksums.has(field) }
    })
    and every i in 0..checksums.size {
      every j in i..checksums.size { not checksums[i].reads(checksums[j]) }
    }
}

// Checksums that each cover the next, and whose last covers the first.
pub data Ring { names: List<Text> }

pub fn computing_order(fields: [Field]) -> List<Field> {
  proved require are_in_order(fields)
  claim if succeeds { is_computing_order(result, fields) }

  checksums = fields.filter(field => field.is_checksum())
  var edges = List<(Int, Int)>()
  for reader, field in checksums {
    invariant every i in 0..reader {
      every j, other in checksums {
        if checksums[i].reads(other) { edges.has((i, j)) }
      }
    }

    covered = covered_by(field, checksums)

    // This doesn't wait for the graph, which is huge if many checksums all cover the whole chip.
    if covered.has(reader) { fail Ring { names: [field.name] } }
    edges.append(covered.map(other => (reader, other)))
  }

  needs =
    graph.Graph.from_edges(checksums.size, edges) else panic("a graph has room for 2^30 edges")
  order = needs.reverse_toposort() catch cycle {
    fail Ring { names: cycle.nodes.map(node => checksums[node].name) }
  }

  // The order has as many items as there are nodes, and has them all, so it has none twice.
  proof pigeonhole(range_list(0, checksums.size), node => node, order.map(node => Int(node)))
  prove every i in 0..order.size {
    every j in 0..i { order[i] != order[j] }
  }

  prove every i, node in order {
    every j, other in checksums {
      if checksums[node].reads(other) {
        any k in 0..i { order[k] == j }
      }
    }
  }

  order.map(node => checksums[node])
}

// The positions of the fields that this one is computed from. One may be listed twice.
fn covered_by(reader: Field, fields: [Field]) -> List<Int> {
  proved require are_in_order(fields)
  claim every at in result { 0 <= at < fields.size and reader.reads(fields[at]) }
  claim every at, field in fields {
    if reader.reads(field) { result.has(at) }
  }

  :checksum(checksum) = reader.encoding else return []
  var covered = List<Int>()
  for range in checksum.ranges {
    for at in count_before(fields, range.first)..fields.size {
      if fields[at].start > range.last { break }
      covered.push(at)
    }
  }

  covered
}
