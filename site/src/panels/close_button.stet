import icons { Icon }

pub view CloseButton(...button) {
  <button class="ghost icon small" ...><Icon name={icons.x}/></button>
}
