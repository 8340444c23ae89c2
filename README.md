# Just Enough Yeti

A game for the terminal. Leave enough footprints to keep an expedition and its delicious supplies in
your valley, while sweeping away any that would reveal your den.
