// A port, so that scenes about other things needn't run in Chromium. watching.stet provides it.
pub port ListWatcher {
  // Measures the warden's list now and at each change, for as long as the caller's task lasts.
  watch()
}
