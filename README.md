# iconslim

Removes or links redundant icon files across themes, sizes and screen scales, and checks that every
supported lookup still gives the same picture.
