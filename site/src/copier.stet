// The clipboard, behind a port of the page's own, so that a test can have it refuse.

pub port Copier {
  copy_text(text: Str) within forever -> copied | refused
}

pub data BrowserCopier {}

pub BrowserCopier is Copier {
  fn copy_text(self, text: Str) -> Copier.copy_text {
    // No test can make the real clipboard refuse, so this is what checks that its answer is heeded.
    claim if result == :copied { Clipboard.write(text: text) returned true }
    claim if result == :refused { Clipboard.write(text: text) returned false }

    if await Clipboard.write(text) { :copied } else { :refused }
  }
}
