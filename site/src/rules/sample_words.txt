the house = la casa
the water = el agua
the friend = el amigo / la amiga
the book = el libro
thank you = gracias
please = por favor
good morning = buenos días
the night = la noche
to eat = comer
to drink = beber / tomar
to speak = hablar
to live = vivir
big = grande
small = pequeño
the bread = el pan
the milk = la leche
the street = la calle
the city = la ciudad
the week = la semana
today = hoy
the dog = el perro
the cat = el gato
the table = la mesa
the chair = la silla
the door = la puerta
the harbor = el puerto
the kitchen = la cocina
the cheese = el queso
the apple = la manzana
the egg = el huevo
the beach = la playa
the train = el tren
the money = el dinero
the shop = la tienda
to buy = comprar
to sell = vender
to open = abrir
to close = cerrar
to sleep = dormir
to work = trabajar
always = siempre
never = nunca / jamás
yesterday = ayer
early = temprano
cheap = barato
expensive = caro
the man = el hombre
the shoulder = el hombro
the horse = el caballo
the onion = la cebolla
the bill = la cuenta
the ticket = el billete / el boleto
the suitcase = la maleta
the key = la llave
the rain = la lluvia
the summer = el verano
the winter = el invierno
the breakfast = el desayuno
the juice = el zumo / el jugo
the sugar = el azúcar
to begin = empezar / comenzar
to forget = olvidar
to remember = recordar
to look for = buscar
to find = encontrar
the neighbor = el vecino / la vecina
the birthday = el cumpleaños
the station = la estación
the bridge = el puente
the knife = el cuchillo
the spoon = la cuchara
the fork = el tenedor
Wednesday = miércoles
married = casado
tired = cansado
the tree = el árbol
the car = el coche / el carro
the window = la ventana
the umbrella = el paraguas
the towel = la toalla
the island = la isla
to swim = nadar
the sand = la arena
the wave = la ola
