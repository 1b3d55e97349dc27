screen store {
  condition online
  row hero at 0,0 size 100x50 gap 10 {
    button play
    button buy when online fallback play ok @open shop
  }
  dialog shop closed back @stay {
    button info at 0,200 size 100x50
    button cancel at 110,200 size 100x50 when online fallback info ok @close
  }
}
