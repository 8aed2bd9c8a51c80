import ./outcomes { rebuild }
import ./samples { customer, form }

test "the report tells apart the kinds of mixed, unexposed and early customer" {
  outcomes = rebuild(form(), [
    customer("assign new, view phone, download phone, view phone, cancel", "both"),
    customer("send, assign old, view phone, send", "clean"),
    customer("send, assign new, cancel, download phone", "downloaded"),
    customer("assign new, assign old", "idle"),
    customer("assign new, view phone", "other"),
    customer("send", "outsider"),
    customer("send, download phone new, view phone, send", "unassigned"),
  ])
  expect report(form(), outcomes).replace("1970-01-01T00:00", "") == """
    == form: old (control) or new (trial)
    A setting takes effect as soon as it's downloaded.

    Originally  Assigned  Clean  Mixed  Unexposed
    old                1      1      0          0
    new                4      0      2          2
    Total              5      1      2          2

    Mixed: 1 saw both designs, and 1 saw only the other one.
    Unexposed: 1 had downloaded a setting.
    Reassigned: 1, counted under their original design.

    Actions: send
    Originally  Group      Before assignment  Before either  Under old  Under new
    old         clean                      1              0          1          0
    old         mixed                      0              0          0          0
    old         unexposed                  0              0          0          0
    new         clean                      0              0          0          0
    new         mixed                      0              0          0          0
    new         unexposed                  1              0          0          0

    Actions: cancel
    Originally  Group      Before assignment  Before either  Under old  Under new
    old         clean                      0              0          0          0
    old         mixed                      0              0          0          0
    old         unexposed                  0              0          0          0
    new         clean                      0              0          0          0
    new         mixed                      0              0          0          1
    new         unexposed                  0              1          0          0

    Mixed customers: 2
      both: originally new, mixed, saw both designs
        :02Z saw old: was assigned new, but phone had no setting in effect
        :04Z saw new: phone caught up with the assignment, using its download of :03Z
      other: originally new, mixed, saw only old
        :02Z saw old: was assigned new, but phone had no setting in effect

    Acted before seeing either design: 1
      downloaded: originally new, unexposed, downloaded a setting but saw neither design
        :03Z cancel

    Saw a design but were never assigned, so are in no total: 1
      unassigned: never assigned, saw only new

    """
}
