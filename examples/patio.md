# Chilies on the patio

## Plant: Ancho
- Variety: Poblano

From the Xochimilco market. Mild, with thick walls.

## Plant: Chispa
- Variety: Chiltepín

## Plant: Verde
- Variety: Serrano

## Plant: Rosa [blue pot]
- Mother: Ancho
- Father: Verde

Much hotter than it should be, and the pods are tiny. Did I mix up the brushes?

## Packet: 25-A
- Mother: Rosa
- Protected flower: yes

## Packet: 25-B
- Mother: Verde

I forgot the bag, and the bees were busy.

## Plant: Luz
- Sown from: 25-A

Smoky and sweet. The best salsa so far.

## Packet: 26-A
- Mother: Luz
- Father: Ancho
