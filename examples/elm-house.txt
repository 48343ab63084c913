title: Elm House
public: Porch, Hall
common: Lounge, Sunroom
private: Apt 1, Apt 2
service: Kitchen
door: Hall - Porch, Lounge, Apt 1, Apt 2
door: Apt 2 - Sunroom
staff door: Kitchen - Porch, Sunroom
