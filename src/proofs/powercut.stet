// What `plan`'s claims say of one plan, in the terms that are used to compare two.

part of powercut

import ../ranking { are_placed, ranks_do_the_same }

proof fn essentials_are_placed(request: Request, planned: Plan) {
  spec outlook = planned.with_no_loads(request)

  require plan(request) returns _, plan(request) == planned

  claim are_placed(
    request.essential,
    planned.essential,
    outlook,
    request.timeline(),
    request.furthest_slot(),
  )

  prove outlook.has_no_cut_from(request.furthest_slot())
  prove every appliance in request.essential {
    if appliance is :cycle(job) {
      job.has_room_in(outlook, request.timeline(), request.furthest_slot())
    }
  }
}
