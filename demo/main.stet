// Tidies a rough selection, and shows how a brush was planned.

import morph { Brush, Mask }

const rough = """
  ........................
  ........................
  ....######.######....#..
  ...#######.#######......
  ...########.######......
  ...###.####.########....
  ...#######.#######......
  ....######.######.......
  ........................
  ........................
  ........................
  ..#..............##.....
  """

fn main() {
  mask = Mask.parse(rough)
  square = Brush.rectangle(3, 3)
  closed = morph.close(mask, square)
  tidy = morph.open(closed, square)

  Console.print("A rough selection\n{mask}\n")
  Console.print("Closed, which fills the crack and the hole\n{closed}\n")
  Console.print("Then opened, which removes the specks and the spur\n{tidy}\n")
  Console.print("Its outline\n{morph.inner_outline(tidy, Brush.diamond(1))}\n")

  large = Brush.octagon(12)
  Console.print("The plan for an octagon of {large.points().size} points\n{large.plan}")
}
