// A small square of one of the plan's colours. Its class names a fate or a shade.
pub view Swatch(...i) {
  <i class="swatch keeps-colour" ...></i>
}
