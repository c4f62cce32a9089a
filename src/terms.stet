// The terms that planted.stet's claims are written in. None of this is compiled.

part of planted

// Whether the model can draw this edge, with this kind.
pub spec fn Model.allows(self, edge: Edge) -> Bool { @shape.allows(edge) }

// Whether the model links this pair whatever the random numbers are.
pub spec fn Model.must_link(self, pair: Pair) -> Bool { @shape.must_link(pair) }

// Whether these edges are a whole network that keeps all of the model's rules.
pub spec fn Model.can_give(self, edges: [Edge]) -> Bool { @shape.can_give(edges) }

// The same model, as it is outside a shuffled network.
internal spec fn Model.unshuffled(self) -> Model { Model { shape: @shape } }

// The edges of this model's network, in the numbers that its nodes were drawn with.
pub spec fn Model.in_drawn_numbers(self, edges: [Edge]) -> [Edge] {
  @numbering.in_drawn_numbers(edges)
}

// Whether `with_weights` takes these.
pub spec fn Model.accepts(self, weights: [F64]) -> Bool {
  @shape is :communities(_)
    and weights.size == @node_count()
    and every weight in weights { weight.is_finite() and weight > 0.0 }
}

// Whether the chance for these two communities is above zero. Hubs and rings have no such chance.
pub spec fn Model.may_link(self, a: Int, b: Int) -> Bool {
  @shape is :communities(model)
    and 0 <= a < model.count()
    and 0 <= b < model.count()
    and model.may_link(a, b)
}

// Whether the additions to a network of communities join as few pairs whose chance is zero as any
// could, and keep the communities sharp.
pub spec fn Model.keeps_what_was_planted(self, edges: [Edge], added: [Edge]) -> Bool {
  rules.keeps_what_was_planted(@shape, edges, added)
}

pub spec fn Stream.model(self) -> Model { Model { shape: @lookahead.walk.shape() } }

// The edges that the stream has given, in order.
pub spec fn Stream.given(self) -> [Edge] { @lookahead.given }

// Whether the stream has neither given this pair's edge nor come to its end.
pub spec fn Stream.is_pending(self, pair: Pair) -> Bool {
  pair.high < @model().node_count() and not has_edge(@given(), pair) and not @lookahead.is_over()
}
