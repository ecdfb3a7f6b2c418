// Copying a link to the open bed with its marks.
import browser
import icons { Icon }
import widgets/toasts
import ./progress { Progress }
import ./rules/link
import ./work

// The clipboard is behind this port so that a test can have the browser refuse.
pub port Copier {
  copy_text(text: Str) within 1m -> copied | refused
}

pub data WebCopier {}

pub WebCopier is Copier {
  fn copy_text(self, text: Str) -> Copier.copy_text {
    if await Clipboard.write(text) { :copied } else { :refused }
  }
}

var page_address = window.location.origin + window.location.pathname
live address = @page_address + link.query_for(work.bed_id, work.sheet)

var is_refused = false

task put_link_away {
  restart on @address

  @is_refused = false
}

action copy_link() {
  restart if running

  claim never uses Progress.keep
  claim before toasts.show(_) { Copier.copy_text returned :copied }

  @is_refused = false
  if await Copier.copy_text(@address) is :copied {
    return toasts.show("Link copied.", kind: :success)
  }

  @is_refused = true
  Window.scroll_into_view("uncopied")
}

pub view CopyButton() {
  <button class="ghost" on.click={copy_link()}>
    <Icon name={icons.link}/>
    "Copy link"
  </button>
}

// This is no dialog, and doesn't take the focus, so a wait for a digit goes on as it was.
pub view Uncopied() {
  <div id="uncopied">
    <p role="status">
      if @is_refused {
        "This browser wouldn't copy the link. Copy it by hand from here."
      }
    </p>
    if @is_refused {
      // The shortcuts only leave a field its keys if it can be typed in.
      <textarea
        readonly
        aria-label="Link to this bed"
        value={@address}
        on.mount={select_on_focus(element)}
        on.keydown={event.stop_propagation()}
      ></textarea>
    }
  </div>
}

fn select_on_focus(field: HTMLTextAreaElement) { field.on_focus(_ => field.select()) }
