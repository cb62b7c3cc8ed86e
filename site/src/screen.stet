// The browser's layout. It's a port so that scenes about other things needn't run in Chromium.
pub port Screen {
  // Measures the warden's list now and at each change, for as long as the caller's task lasts.
  watch()
}
