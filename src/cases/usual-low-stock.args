--prefer 'Ashby Tiles' --within 1000
