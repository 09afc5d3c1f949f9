// Buttons to hold with the thumbs, which show only on a touch screen.
import icons { Icon }
import ./controls { Control }

pub view Pads() {
  <div class="pads" on.contextmenu.prevent={}>
    <Pad control={:left} label="Left"><Icon name={icons.arrow_left}/></Pad>
    <Pad control={:right} label="Right"><Icon name={icons.arrow_right}/></Pad>
    <Pad control={:ease} label="Ease"><Icon name={icons.chevron_down}/></Pad>
    <Pad control={:push} label="Harder"><Icon name={icons.chevron_up}/></Pad>
    <Pad control={:sprint} label="Sprint"><Icon name={icons.zap}/></Pad>
  </div>
}

// The empty handler for moves makes a pad follow a finger that slides off it, until it's lifted.
view Pad(control: Control, label: Str, children: view()) {
  <button
    class="pad {control.name}"
    class.held={controls.is_held(control)}
    tabindex="-1"
    on.pointerdown={controls.hold("finger {event.id}", control)}
    on.pointermove={}
    on.pointerup={controls.release("finger {event.id}")}
    on.pointercancel={controls.release("finger {event.id}")}
  >
    children()
    {label}
  </button>
}
