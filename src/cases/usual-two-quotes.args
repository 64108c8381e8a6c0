--prefer 'Ashby Tiles' --within 50
