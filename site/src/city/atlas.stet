// The districts of the old city.
import ../rules/district { District }
import ./draft { Draft, Lamp }

const drafts: List<Draft> = [
  Draft {
    name: "Lamplighter's Row",
    buildings: [
      [(0, 0), (200, 0), (200, 14), (0, 96)],
      [(0, 166), (200, 84), (200, 200), (0, 200)],
    ],
    poles: [(12, 134), (70, 80), (132, 100), (188, 46)],
    lamps: [Lamp { spread: 60, pole: 0, aim: 64 }, Lamp { spread: 60, pole: 3, aim: 244 }],
  },
]

// This is worked out as the page is built, and the build stops if any draft fails its check.
pub const districts: List<District> = drafts.map(draft => {
  draft.checked() else panic("{draft.name} has no full lighting")
})
