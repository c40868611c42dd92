// Lemmas for the claims in rating.stet.
part of rating

proof fn sides_of_the_range(span: Span, value: Quotient) {
  require value.is_positive(), span.smallest.is_at_most(span.largest)
  claim span.smallest.is_at_most(value) == span.smallest.over(value).is_at_most(whole(1))
  claim value.is_at_most(span.largest) == value.over(span.largest).is_at_most(whole(1))
  claim span.smallest.is_at_most(value) or value.is_at_most(span.largest)
}

proof fn equal_values_are_as_far_out(span: Span, same_span: Span, a: Quotient, b: Quotient) {
  require a.equals(b)
  require span.smallest.equals(same_span.smallest), span.largest.equals(same_span.largest)
  claim times_out_of_range(span, a).equals(times_out_of_range(same_span, b))

  quotient.dividing_equals(span.smallest, a, same_span.smallest, b)
  quotient.dividing_equals(a, span.largest, b, same_span.largest)
}

proof fn larger_is_further_up(kind: Kind, a: Quotient, b: Quotient) {
  require a.is_at_most(b)

  spec span = practical_span(kind)
  claim span.smallest.over(b).is_at_most(span.smallest.over(a))
  claim a.over(span.largest).is_at_most(b.over(span.largest))
}

proof fn worst_is_at_an_end(kind: Kind, span: Span, value: Quotient, scale: Scale) {
  require span.smallest.is_at_most(value), value.is_at_most(span.largest)
  claim scaled_excess(kind, value, scale).is_at_most(
    larger(scaled_excess(kind, span.smallest, scale), scaled_excess(kind, span.largest, scale))
  )

  factor = scale.factor(kind)
  quotient.multiplying_keeps_order(span.smallest, factor, value, factor)
  quotient.multiplying_keeps_order(value, factor, span.largest, factor)
  larger_is_further_up(kind, span.smallest.times(factor), value.times(factor))
  larger_is_further_up(kind, value.times(factor), span.largest.times(factor))
  unfold scaled_excess(kind, value, scale)
  unfold scaled_excess(kind, span.smallest, scale)
  unfold scaled_excess(kind, span.largest, scale)
}

proof fn spread_only_grows(parts: [Part], added: Part, kind: Kind) {
  claim kind_spread(parts, kind).is_at_most(kind_spread(parts + [added], kind))

  longer = parts + [added]
  if span_of(longer, kind) is some(after) {
    if span_of(parts, kind) is some(before) {
      quotient.dividing_keeps_order(before.largest, before.smallest, after.largest, after.smallest)
    }
  }
}

proof fn practical_parts_have_no_excess(part: Part, scale: Scale) {
  about is_practical(part, scale)
  claim is_practical(part, scale) == part_excess(part, scale).is_at_most(whole(1))

  sides_of_the_range(practical_span(part.kind), part.value.exact().times(scale.factor(part.kind)))
}

proof fn practical_loads_have_no_excess(load: Fraction?, target: Target) {
  about is_practical_load(load, target)
  claim is_practical_load(load, target) == load_excess(load, target).is_at_most(whole(1))

  if load is some(ohms) and target.to_drive is some(to_drive) {
    sides_of_the_range(load_span(to_drive), ohms.exact().times(target.scale.level()))
  }
}
