# A player's controls, with nothing wrong.
screen player start pause back pause {
  condition in_intro
  condition idle

  button skip_intro at 1500,780 size 280x70 when in_intro fallback pause

  row controls at 760,900 size 120x80 gap 20 up skip_intro or @stay {
    button rewind
    button pause
    button forward
  }

  button subtitles at 1660,900 size 120x80 important within 3

  dialog still_watching when idle {
    row answers at 650,540 size 300x80 gap 20 {
      button keep_watching ok @close
      button stop ok @leave
    }
  }
}
