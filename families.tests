const slots = 6

type Member = u32 where it < slots
type Step = move(Member, Member) | detach(Member) | hand_over(Member, Member)

test "it agrees with a list of parents" (steps: List<Step>) {
  var families = Families.new(), parents: List<Slot?> = [none]
  for child in 1..slots {
    families.attach(u32(child), 0)
    parents.push(0)
  }

  for step in steps {
    match step {
      :move(child, parent) => {
        families.detach(child)
        families.attach(child, parent)
        parents[child] = parent
      }
      :detach(child) => {
        families.detach(child)
        parents[child] = none
      }
      :hand_over(from, to) => if from != to {
        families.hand_over(from, to)
        for edit parent in parents {
          if parent == from { parent = to }
        }
      }
    }

    for child, parent in parents { expect families.parent(u32(child)) == parent }
  }
}

test "a slot that was its own parent has no child left" {
  var families = Families.new()
  families.attach(0, 0)
  families.detach(0)
  expect families.links[0].newest_child is none
}
