// A dialog and a button that several views share.
import icons { Icon }
import widgets/dialog { Dialog }

// Its header has the heading, and then a Close button.
pub view HeadedDialog(heading: view(), children: view(), on.close, ...dialog) {
  <Dialog on.close={on.close()} ...>
    <header>
      heading()
      <button class="ghost icon" aria-label="Close" on.click={on.close()}>
        <Icon name={icons.x}/>
      </button>
    </header>
    children()
  </Dialog>
}

// A small button with no words. A screen reader says its `label`, and a tooltip shows its `tip`.
pub view IconButton(icon: icons.Drawing, label: Str, tip: Str, ...button) {
  <button class="ghost icon small" aria-label={label} data-tip={tip} ...>
    <Icon name={icon}/>
  </button>
}
