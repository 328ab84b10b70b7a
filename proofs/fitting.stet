// Why the rules in a Request's terms are the rules in the caller's.

part of fitting

proof fn pins_are_the_requests(request: Request, shader: Shader, pins: [Pin], weights: [Int]?) {
  require request.describes(shader, pins, weights)
  require is_valid_request(shader, request.budget, pins, weights)
  claim every v, pin in request.pinned {
    (pin is not none) == fit_meaning.is_pinned(shader.blocks, pins, v)
  }

  claim every r in 0..request.budget {
    homes.is_pinned_register(r, request) == fit_meaning.is_pinned_register(shader.blocks, pins, r)
  }
}

proof fn rules_are_kept(
  fitted: Fitted,
  assignment: Assignment,
  request: Request,
  shader: Shader,
  pins: [Pin],
  weights: [Int]?,
) {
  require request.describes(shader, pins, weights), assignment.meets(request)
  require is_valid_request(shader, request.budget, pins, weights)
  require fitted.homes == assignment.homes, fitted.scratch == assignment.scratch
  claim are_homes_for(fitted.homes, shader, pins)
  claim has_its_scratch(fitted, shader.blocks, request.budget, pins)
  claim are_lowest(fitted, shader.blocks, pins)
  claim are_spills_fair(fitted, shader.blocks, request.budget, pins, weights)

  pins_are_the_requests(request, shader, pins, weights)
}

proof fn counts_agree(
  v: Int,
  order: [Size],
  gone: Int,
  end: Int,
  clashes: Clashes,
  shader: Shader,
) {
  require are_the_clashes(clashes, shader),
    0 <= gone <= order.size,
    0 <= v < shader.variable_names.size
  require 0 <= end <= shader.variable_names.size
  decreases end
  claim homes.count_left(v, order, gone, end, clashes) == range_list(0, end)
    .count(w => meaning.clash(shader.blocks, v, w) and not order[..gone].has(w))

  if end > 0 { counts_agree(v, order, gone, end - 1, clashes, shader) }
}

proof fn order_suits_the_request(
  order: [Size],
  request: Request,
  shader: Shader,
  pins: [Pin],
  weights: [Int]?,
) {
  require request.describes(shader, pins, weights)
  require is_valid_request(shader, request.budget, pins, weights)
  require takes_all_away(order, shader, request.budget, pins)
  claim homes.takes_all_away(order, request)

  pins_are_the_requests(request, shader, pins, weights)
  prove every i, v in order {
    homes.count_left(v, order, i, request.costs.size, request.clashes) < request.budget
  } by {
    counts_agree(v, order, i, request.costs.size, request.clashes, shader)
  }
}
