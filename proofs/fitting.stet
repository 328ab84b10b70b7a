// Why the rules in a Request's terms are the rules in the caller's.

part of fitting

proof fn pins_are_the_requests(request: Request, shader: Shader, pins: [Pin], weights: [Int]?) {
  require request.describes(shader, pins, weights)
  require is_valid_request(shader, request.budget, pins, weights)
  claim every v, pin in request.pinned {
    (pin is not none) == fit_meaning.is_pinned(shader.blocks, pins, v)
  }

  claim every r in 0..request.budget {
    homes.is_pinned_register(r, request) == fit_meaning.is_pinned_register(shader.blocks, pins, r)
  }
}

proof fn rules_are_kept(
  fitted: Fitted,
  assignment: Assignment,
  request: Request,
  shader: Shader,
  pins: [Pin],
  weights: [Int]?,
) {
  require request.describes(shader, pins, weights), assignment.meets(request)
  require is_valid_request(shader, request.budget, pins, weights)
  require fitted.homes == assignment.homes, fitted.scratch == assignment.scratch
  claim are_homes_for(fitted.homes, shader, pins)
  claim has_its_scratch(fitted, shader.blocks, request.budget, pins)
  claim are_lowest(fitted, shader.blocks, pins)
  claim are_spills_fair(fitted, shader.blocks, request.budget, pins, weights)

  pins_are_the_requests(request, shader, pins, weights)
}

proof fn order_suits_the_request(
  order: [Size],
  request: Request,
  shader: Shader,
  pins: [Pin],
  weights: [Int]?,
) {
  require request.describes(shader, pins, weights)
  require is_valid_request(shader, request.budget, pins, weights)
  require takes_all_away(order, shader, request.budget, pins)
  claim homes.takes_all_away(order, request)
}
