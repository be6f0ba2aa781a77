// A button that shows just an icon, with its label as a tooltip.
import icons { Icon }

pub view IconButton(icon: icons.Drawing, label: Str, ...button) {
  <button class="icon" aria-label={label} data-tip={label} ...><Icon name={icon}/></button>
}
