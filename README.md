# Room for Another Chat

A support relay that gives an agent another reader only when the rhythms of her chats leave enough gaps to answer everyone promptly.
