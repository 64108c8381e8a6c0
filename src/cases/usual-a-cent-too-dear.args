--prefer 'Ashby Tiles' --within 8.99
