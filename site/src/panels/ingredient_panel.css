article { outline: none }
