// The settings of the goat's brush, and what they ask of a stroke.
import ./grain { Grain }
import ./picture { Slot }
import ./stroke { Recipe }
import ./trail { Radius }

// Which of the goat's two samples a stroke uses.
pub table Flavor | label: Str {
  first          | "First"
  both           | "Blend"
  second         | "Second"
}

pub data Brush {
  radius: Radius = 64,
  flavor: Flavor = :both,
  grain: Grain = :medium,
  stays_inside: Bool = false,
}

// `held` is the goat's samples, oldest first. This is none if it has nothing to paint with.
pub fn Brush.recipe(self, held: [Slot]) -> Recipe? {
  claim (result is none) == held.is_empty()
  claim if result is some(recipe) {
    recipe.grain == @grain
      and (recipe.first, recipe.last) == match @flavor {
        :first => (held[0], held[0])
        :both => (held[0], held[held.size - 1])
        :second => (held[held.size - 1], held[held.size - 1])
      }
  }

  (older, newer) = (try held.first(), try held.last())
  Recipe {
    first: if @flavor == :second { newer } else { older },
    last: if @flavor == :first { older } else { newer },
    grain: @grain,
  }
}
