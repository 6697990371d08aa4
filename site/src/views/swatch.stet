// A small square of one of the plan's colours.

pub view Swatch(...i) {
  // The caller's class names the fate or the shade.
  <i class="swatch keeps-colour" ...></i>
}
