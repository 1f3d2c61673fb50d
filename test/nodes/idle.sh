# A node that acknowledges every tick, and asks for nothing.
tick=0
while read -r _; do
  echo "{\"ack\":$tick}"
  tick=$((tick + 1))
done
