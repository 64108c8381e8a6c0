--prefer 'Ashby Tiles' --within 9
