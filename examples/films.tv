screen films {
  row menu at 60,40 size 200x60 gap 20 {
    button search
    button settings important
  }
  row posters at 60,200 size 300x170 gap 20 up @stay {
    button film repeat 3
  }
}
