# Two carts share a page of 128 bytes.
shop: begin
shop: insert "ann: 12 eggs, 2 loaves, 1 kg of coffee, 6 lemons"
shop: insert "bob: 1 teapot, 4 cups, 4 saucers"
shop: commit

# Ann shrinks her row. The bytes that she frees are kept from Bob, but not from her.
ann: begin
ann: update 0:0 "ann: 12 eggs"
bob: begin
bob: insert "bob: gift wrap, 1 card"
ann: insert "ann: coupon SPRING"
bob: update 0:0 "bob was here"
bob: commit
pages

# The process dies with Ann's changes in the page file.
checkpoint
kill
