// The browser's speech. It's behind a port, so that a test can hear what's said.
import browser

pub port Speech {
  // This cuts off any line that's still being said.
  say(line: Str)
  hush()
}

pub data BrowserSpeech {}

pub BrowserSpeech is Speech {
  fn say(self, line: Str) {
    utterance = SpeechSynthesisUtterance(line)
    utterance.lang = "en-US"
    utterance.pitch = 0.7
    utterance.rate = 1.1
    window.speech_synthesis.cancel()
    window.speech_synthesis.speak(utterance)
  }

  fn hush(self) { window.speech_synthesis.cancel() }
}
