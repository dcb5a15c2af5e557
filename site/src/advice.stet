// A box that says one thing worth knowing, with an icon.
import icons { Drawing, Icon }

pub view Advice(icon: Drawing, title: Str, stands_out: Bool = false, children: view()) {
  <div class="advice" class.stands-out={stands_out}>
    <Icon name={icon}/>
    <div><strong>{title}</strong><p class="note">children()</p></div>
  </div>
}
