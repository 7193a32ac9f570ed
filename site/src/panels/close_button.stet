import icons { Icon }

pub view CloseButton(...button) {
  <button class="ghost icon small end" ...><Icon name={icons.x}/></button>
}
