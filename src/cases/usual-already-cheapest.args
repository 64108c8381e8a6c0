--prefer 'Ashby Tiles'
