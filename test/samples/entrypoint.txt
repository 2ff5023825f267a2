# The container's entry point. Its "paragraphs" can run in any order.
log "starting MARK as $NAME" 'on OFFER'

case $NAME in
  "Ada" | 'Grace') log "hello MARK" ;; # that's the "usual" one
  *) log nobody ;;
esac

[ "$NAME" = "Ada" ] && log key: "MARK", other = 'OFFER'

log \
  "a continued MARK" \
  'line OFFER'

log 'two
lines OFFER' "and
two MARK"

log it\'s \"so\" 'it'\''s MARK' 'it'"'"'s MARK' "a""b MARK"

log "$#" $# ${#NAME} a#b "${NAME#A} MARK" ${UNSET:-"MARK"}

log "$(printf %s "it's")" "MARK" "`printf %s a`" 'OFFER'

found=$(log 'inside OFFER' "and MARK"); log "$found"

sh -c 'printf "<%s>\n" "nested OFFER"'
sh -c "printf '<%s>\n' 'nested OFFER' \"and MARK\""

log one;# don't stop
log "after MARK"

log .a // 'a default
of OFFER' "MARK"

log \$'OFFER' \ #'a
b OFFER'

cat <<USAGE
Don't run this as $NAME.
USAGE
log 'after OFFER'

cat <<-'END' && log "beside MARK"
	A 5" disk, and an END.
	END
log "after MARK"

cat << "FIRST"; cat <<\SECOND
it's
FIRST
a "
SECOND
log 'after OFFER' "MARK"

log $((1 << 4)) $(( (1 + 1) <<NUMBER )) "MARK"
log 'then OFFER'

log `printf %s a # it's a comment` 'OFFER'

log "$(cat <<'END'
Don't (ever) panic.
END
)" "MARK"
log 'after OFFER'
