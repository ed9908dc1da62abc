// Merges the blocks' margins, undoing the cuts that made the blocks.
import ../integer_widths { Whole }
import ./graph { Graph, Link, Vertex }
import ./margin { Margin }
import ./ordering { Axis }

// The most links that the merged graph can have.
pub fn link_count(margins: [Margin]) -> Size {
  margins.sum(margin => margin.graph.count + margin.room)
}

// Returns the graph, and for each edge whether the face on its left is in a patch already.
pub fn join<I: Whole>(take margins: List<Margin>) -> (Graph<I>, List<Bool>) {
  links = link_count(margins)
  vertex_count = margins.sum(margin => Int(margin.graph.points.size))
  var seams = Seams {
    graph: Graph<I>.new(vertex_count, links),
    is_packed: List.filled(links, false),
  }

  _ = seams.add_all(margins, :eastward)
  (take seams.graph, take seams.is_packed)
}

type Seams<I> { graph: Graph<I>, is_packed: List<Bool>, vertex_count: Size = 0 }

// Adds and merges some margins. Returns some vertices, among which are the extremes on each axis.
fn Seams.add_all<I: Whole>(edit self, margins: [Margin], axis: Axis) -> List<Vertex> {
  if margins is [margin] { return @add(margin) }

  left = @add_all(margins[..margins.size / 2], axis.other())
  right = @add_all(margins[margins.size / 2..], axis.other())
  last = left.max_by(vertex => axis.rank(@graph.points[vertex])) else panic("a half has extremes")
  first = right.min_by(vertex => axis.rank(@graph.points[vertex])) else panic("a half has extremes")
  @graph.merge(last, first)
  left + right
}

fn Seams.add<I: Whole>(edit self, margin: Margin) -> List<Vertex> {
  (part, vertices, edges) = (margin.graph, @vertex_count, @graph.count)
  @graph.points[vertices..vertices + part.points.size].copy_from(part.points)
  @is_packed[edges..edges + part.count].copy_from(margin.is_packed)
  for vertex, edge in part.hull { @graph.hull[vertices + vertex] = I.of(edges + edge) }
  for edge, Link { target, next, previous } in part.links {
    @graph.links[edges + edge] = Link {
      target: I.of(vertices + target),
      next: I.of(edges + next),
      previous: I.of(edges + previous),
    }
  }

  @vertex_count += part.points.size
  @graph.count += part.count
  margin.extremes.map(vertex => Vertex(vertices + vertex))
}
