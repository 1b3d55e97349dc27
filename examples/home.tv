# A home screen with several mistakes in it.
screen home start resume or play {
  condition signed_in fixed
  condition watching
  condition payment_due fixed
  require watching or payment_due implies signed_in

  row menu at 60,40 size 200x60 gap 20 {
    button search important within 3
    button profile when signed_in
    button sign_in when not signed_in
  }

  # This is drawn on a corner of the search button.
  button voice at 220,40 size 40x40 when signed_in

  row hero at 60,300 size 200x80 gap 20 up profile {
    button resume when watching
    button play
    button trailer
  }

  grid films at 60,500 size 300x170 gap 20 columns 4 back menu {
    button film repeat 12
  }

  dialog billing when payment_due back @stay {
    row choices at 650,500 size 300x80 gap 20 {
      button pay ok @leave
      button later ok @close
    }
    row small_print at 650,620 size 300x40 gap 20 up @stay {
      button terms
      button privacy
    }
  }
}
