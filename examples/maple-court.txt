# A single-story residence with two wings around a courtyard.
title: Maple Court

public: Entrance, Lobby, Gallery, West corridor, East corridor, Garden path
common: Dining room, Lounge, Courtyard, Library, Sunroom, Chapel
private: Apt 1, Apt 2, Apt 3, Apt 4, Apt 5, Apt 6, Apt 7, Bath 1, Bath 2, Guest suite
service: Office, Kitchen, Delivery yard, Laundry

door: Entrance - Lobby
door: Lobby - Gallery, Dining room
door: Gallery - West corridor, East corridor, Lounge
door: Dining room - Lounge
door: West corridor - Apt 1, Apt 2, Apt 3, Courtyard
door: East corridor - Apt 4, Apt 5, Apt 6, Apt 7, Courtyard, Guest suite
door: Apt 1 - Bath 1
door: Apt 2 - Bath 2
door: Courtyard - Garden path, Library
door: Garden path - Chapel

# The sunroom was added later, behind the guest suite.
door: Guest suite - Sunroom

staff door: Lobby - Office
staff door: Delivery yard - Entrance, Kitchen, Laundry
staff door: Kitchen - Dining room
staff door: Laundry - Sunroom
